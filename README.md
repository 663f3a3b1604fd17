# Gather the Robots

A puzzle for the terminal. Every robot obeys the same arrow key, so use the walls to bring all
twelve together on one square.
