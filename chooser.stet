// Chooses which quality of each participant's video a conference server forwards to each viewer.
