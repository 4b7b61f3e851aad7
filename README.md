# Narration Waveform Checker

A web page, written in Stet, for learning to spot faults in narrated audio by eye. It's being built.
