"""What several of the scripts in test/ use. Nothing here is a test by itself.

The arithmetic is the scripts' own. Keep it apart from the program's, however alike they look.
"""
