# files: legacy/mileage.py
