# The ground floor. Corners run counterclockwise, as seen from above.
tolerance 5

room kitchen A B C D
wall A B 4210
wall B C 3135
wall C D 4331
wall D A 2954
diagonal A C 5459
diagonal B D 5016
wall A B 4120  # a slip of the pen
door back A B 400 900 450
door parlor B C 600 820 300
door pantry D C 300 700 120

room parlor A B C D E F  # L-shaped, and D juts into it
wall A B 5200
wall B C 2101
wall C D 2152
wall D E 2301
wall E F 3142
wall F A 4200
diagonal D A 3606
diagonal D B 2973
diagonal D F 3769
door parlor A F 500 824 300

room pantry A B C D  # no diagonal yet
wall A B 1800
wall B C 1500
wall C D 1800
wall D A 1500
door pantry A B 200 700 120
