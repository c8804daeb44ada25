mode typing
mode keys
mode editor over keys
mode tables silent
mode math over keys
command next-line
command next-row
command copy
bind typing 78 enter tables
bind typing 7 * enter tables
bind typing 8 14 enter tables
bind typing s15 enter editor
bind editor s1356 enter typing
bind keys 4 run next-line
bind typing s14 enter tables
bind typing s14 run copy
bind keys s2 run copy
bind editor s2 enter tables
bind tables 4 run next-row
bind tables 4 run copy
bind editor 47 enter typing
bind editor s3 run copy
bind typing s4 run next-row
