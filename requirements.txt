# files: accountant/fringes.py
