# Task card signoff server
A TCP server where hangar tablets claim and sign the steps of directive task cards.
