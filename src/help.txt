DEFINE database word              look up a word
MATCH database strategy word      list the headwords that match
SHOW STRAT                        list the strategies
SHOW DB                           list the dictionaries
SHOW INFO database                describe a dictionary
SHOW SERVER                       describe the server
OPTION MIME                       put a MIME header before each text
CLIENT text                       say which client this is
STATUS                            check that the server is up
HELP                              show this text
QUIT                              close the connection
