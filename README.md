# Panels of the Truck

A coloring duel on a Karachi truck, played a line at a time in the terminal.
