# files: legacy/alder.py legacy/birch.py
