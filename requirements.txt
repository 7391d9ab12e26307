# files: analysts/three_passes.py
