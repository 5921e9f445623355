# files: legacy/filler.py
