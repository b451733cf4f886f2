# files: robot/labrobot.py
