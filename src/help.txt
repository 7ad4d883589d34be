OPTION MIME                       put a MIME header before each text
CLIENT text                       say which client this is
STATUS                            check that the server is up
HELP                              show this text
QUIT                              close the connection
