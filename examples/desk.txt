# A keyboard with one of each kind of trouble.
mode typing
mode review over typing silent
mode tables silent
mode math

command say-time
command say-date
command say-battery
command save-file
command next-line
command next-paragraph
command next-cell
command insert-fraction
command undo
command quit

bind typing s23457? run say-time
bind typing s23457 run say-date
bind typing s12 run say-battery
bind typing s1346 234 run save-file
bind typing 78 run undo
bind typing s1235 enter review

bind review 4 run next-line
bind review 47? run next-paragraph
bind review s12 enter typing
bind review 2345 enter tables

bind tables 5 run next-cell

bind math s34 run insert-fraction
