# files: legacy/notebook.py
