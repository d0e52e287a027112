# The startup file of the Python that `pycon` starts, which keeps it away from the user's history.
# It runs in a namespace of its own, and puts back all that was changed to get it run.
import atexit
import os
import sys

main = sys.modules["__main__"]
file_loader = type(main.__loader__)
main.__loader__ = sys.__loader__

os.close(3)
startup = os.environ.pop("_st_startup", None)
if startup is None:
    del os.environ["PYTHONSTARTUP"]
else:
    os.environ["PYTHONSTARTUP"] = startup

# Python's interactive hook reads a history as it starts and saves one as it exits, and so do many
# startup files. So these functions do nothing, except while the example's own inputs run.
try:
    import readline
except ImportError:
    readline = None

names = ["read_history_file", "write_history_file", "append_history_file"]
real = {name: getattr(readline, name) for name in names if hasattr(readline, name)}
idle = {name: lambda *arguments: None for name in real}


def use(functions):
    for name, function in functions.items():
        setattr(readline, name, function)


# Python calls this last, in place of its interactive hook.
def begin_session(hook):
    del sys.__interactivehook__
    try:
        if hook:
            sys.__interactivehook__ = hook
            hook()
    finally:
        use(real)
        atexit.register(use, idle)  # The latest handler runs first.


use(idle)

# A sitecustomize module has run already, and may have set up a history.
for function in real.values():
    atexit.unregister(function)
if hasattr(readline, "clear_history"):
    readline.clear_history()

# The user's own startup file runs as it would have.
try:
    if startup:
        with open(startup, "rb") as file:
            source = file.read()
        main.__file__ = startup
        main.__loader__ = file_loader("__main__", startup)
        exec(compile(source, startup, "exec"), vars(main))
finally:
    usual_hook = getattr(sys, "__interactivehook__", None)
    sys.__interactivehook__ = lambda: begin_session(usual_hook)
