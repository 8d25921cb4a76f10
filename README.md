# Poems Now Departing

A word game for the terminal. Catch the flaps of a runaway departure board on letters that make words.

    stet build    # writes the program to tmp/main
