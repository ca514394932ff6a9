# Companion

Builds a spoiler-free reader's guide for each stopping point in a series of novels.
