# Conference video layer chooser

A library for a C++ conference server. It picks which quality of each participant's video to
forward to each viewer.
