import ./fixtures { lexicon_of }

expect show_databases(lexicon_of()) == reply.status("554 no databases present")
