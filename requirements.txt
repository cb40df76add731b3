# files: barn/milk_report.py
