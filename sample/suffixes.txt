# A sample, to show the format. Editors should replace it with their own table.

# `clause` is a conjugated verb, and `particle` is any other word that takes only enclitics.
classes | noun verb clause particle

# Suffixes go in rising order of slot. `after` limits how the piece before may end.
#      | slot | forms               | attaches to          | makes    | after         | meaning
suffix | 5    | -cha                | noun                 | verb     |               | to make
suffix | 10   | -chi                | verb                 | verb     |               | to cause
suffix | 12   | -ku                 | verb                 | verb     |               | oneself
suffix | 14   | -mu                 | verb                 | verb     |               | toward here
suffix | 16   | -sha -chka -ykaa    | verb                 | verb     |               | in progress
suffix | 20   | -wa                 | verb                 | verb     |               | me
suffix | 25   | -rqa -ra            | verb                 | verb     |               | past
suffix | 30   | -ni                 | verb                 | clause   |               | I
suffix | 30   | -nki                | verb                 | clause   |               | you
suffix | 30   | -n                  | verb                 | clause   |               | he, she or it
suffix | 30   | -nchik -nchis       | verb                 | clause   |               | we, with you
suffix | 30   | -nku                | verb                 | clause   |               | they
suffix | 30   | -y                  | verb                 | noun     |               | infinitive
suffix | 30   | -na                 | verb                 | noun     |               | thing for doing it
suffix | 30   | -sqa                | verb                 | noun     |               | done
suffix | 30   | -q                  | verb                 | noun     |               | one who does it
suffix | 40   | -cha                | noun                 | noun     |               | little
suffix | 45   | -ni                 | noun                 | noun     | not a e i o u | link after a consonant
suffix | 50   | -y                  | noun                 | noun     | a e i o u     | my
suffix | 50   | -yki                | noun                 | noun     | a e i o u     | your
suffix | 50   | -n                  | noun                 | noun     | a e i o u     | his, her or its
suffix | 50   | -nchik -nchis       | noun                 | noun     | a e i o u     | our, with you
suffix | 60   | -kuna               | noun                 | noun     |               | plural
suffix | 70   | -ta                 | noun                 | noun     |               | object
suffix | 70   | -pi -chaw           | noun                 | noun     |               | in, at
suffix | 70   | -man                | noun                 | noun     |               | toward
suffix | 70   | -manta -pita        | noun                 | noun     |               | from
suffix | 70   | -paq                | noun                 | noun     |               | for
suffix | 75   | -wan                | noun                 | noun     |               | with
suffix | 80   | -raq                | noun clause particle | particle |               | still
suffix | 85   | -pas -pis           | noun clause particle | particle |               | also
suffix | 90   | -chu                | noun clause particle | particle |               | question or denial
suffix | 90   | -qa                 | noun clause particle | particle |               | topic
suffix | 90   | -m                  | noun clause particle | particle | a e i o u     | known at first hand
suffix | 90   | -mi                 | noun clause particle | particle | not a e i o u | known at first hand
