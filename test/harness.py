# What the Python scripts share: writing the input files, and running the built program, $PROGRAM.
import os
import resource
import subprocess
from collections import namedtuple

STATEMENTS = "statement,supplier,part,country,from,to"

# What a command printed, and the processor time that it took, which other work on the machine
# leaves alone.
Run = namedtuple("Run", "output seconds")


def write_csv(path, header, rows):
    os.makedirs(os.path.dirname(path) or ".", exist_ok=True)
    with open(path, "w") as file:
        file.write(header + "\n" + "".join(",".join(map(str, row)) + "\n" for row in rows))


# The command has to succeed.
def run(*arguments):
    before = resource.getrusage(resource.RUSAGE_CHILDREN)
    output = subprocess.run(
        [os.environ["PROGRAM"], *arguments], check=True, stdout=subprocess.PIPE, text=True
    ).stdout
    after = resource.getrusage(resource.RUSAGE_CHILDREN)
    return Run(output, after.ru_utime + after.ru_stime - before.ru_utime - before.ru_stime)
