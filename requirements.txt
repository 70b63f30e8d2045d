# files: legacy/wastepaper.py
