# Island Hopper Day

A planning game for the terminal: dispatch two small planes, and get everyone home before sunset.
