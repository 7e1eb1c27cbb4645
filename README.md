# watchpath
Turns a debugger's requests to watch named fields into a few aligned address watches, and moves them
whenever a pointer along the path changes.
