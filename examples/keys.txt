# A keyboard to ask questions about.
mode typing
mode review over typing silent
mode editor over typing
mode tables silent
mode math

command say-time
command say-date
command save-file
command undo
command next-line
command format-file

bind typing s23457? run say-time
bind typing s23457 run say-date
bind typing s1346 234 run save-file
bind typing 78 run undo
bind typing s1235 enter review
bind typing s134 15 enter editor
bind typing s1356 enter typing
bind review 123 4 run next-line
bind editor s2345 enter tables
bind tables 4 run next-line
bind editor s23457 124 run format-file
