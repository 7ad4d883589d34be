DEFINE database word              look up a word
MATCH database strategy word      list the headwords that match
MATCH database meaning "words"    list the headwords that have a meaning
MATCH database synonym word       list the headwords that share a meaning with a word
XFIND database strategy word      give the entries that match, by meaning or synonym
SHOW STRAT                        list the strategies
SHOW DB                           list the dictionaries
SHOW INFO database                describe a dictionary
SHOW SERVER                       describe the server
OPTION MIME                       put a MIME header before each text
CLIENT text                       say which client this is
STATUS                            check that the server is up
HELP                              show this text
QUIT                              close the connection

XEDIT token                       enter editor mode, which has these commands:
XENTRY database                   send an entry, and see what it could be confused with
XPREVIEW                          see that again, as it is now
XSAVE                             save the entry
XREMOVE number                    remove an entry that was added with XSAVE
