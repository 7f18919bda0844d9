# Lights for Evening Study

A solar sizing calculator for a school, written in Stet.
