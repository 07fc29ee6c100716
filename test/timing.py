# Times two piped sessions of the built $PROGRAM against each other. Each is its source and commands.
import os
import resource
import subprocess


def processor_time():
    usage = resource.getrusage(resource.RUSAGE_CHILDREN)
    return usage.ru_utime + usage.ru_stime


def seconds(lines, commands):
    """Only the last command may be a `continue`, which has to end at a halt."""
    with open("p.s", "w") as source:
        source.write("\n".join(lines))
    before = processor_time()
    result = subprocess.run([os.environ["PROGRAM"], "debug", "p.s"], input="\n".join(commands),
                            text=True, capture_output=True, check=True)
    replies = result.stdout.splitlines()
    if commands[-1] == "continue":
        assert replies.pop(-2).startswith("Halted"), replies[-2:]
    assert all(line.startswith("=>") for line in replies), replies[-2:]
    return processor_time() - before


def expect_as_fast(name, slow, fast):
    # A busy machine can slow either run of a pair, so this asks for two good pairs in twelve.
    ratios = []
    while sum(ratio < 1.5 for ratio in ratios) < 2:
        assert len(ratios) < 12, f"{name}: slower by factors of {ratios}"
        ratios.append(seconds(*slow) / seconds(*fast))
    print(f"{name}: {ratios[-1]:.2f} of the time")
