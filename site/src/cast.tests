import ./smell { everyone }

expect everyone().map(initial_of).join("") == "ABCDEFGHIJKLMNOPQRST"
expect names_of([]) == "nobody"
expect names_of([19]) == "Tariq"
expect names_of([0, 1, 2]) == "Ada, Bo and Cleo"
