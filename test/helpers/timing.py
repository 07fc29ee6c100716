# Times the built pipdb on p.s.
import resource
import subprocess

from .programs import PIPDB


def processor_time():
    # The system's share is counted too, since the split between the two is only sampled.
    usage = resource.getrusage(resource.RUSAGE_CHILDREN)
    return usage.ru_utime + usage.ru_stime


def timed(mode, commands=(), stdout=subprocess.PIPE):
    """Returns the lines that `pipdb MODE p.s` prints, and the seconds of processor time that it takes."""
    before = processor_time()
    printed = subprocess.run([PIPDB, mode, "p.s"], input="\n".join(commands), text=True,
                             stdout=stdout, check=True).stdout
    return (printed or "").splitlines(), processor_time() - before


def expect_within(factor, name, time_tried, time_usual):
    """Each of the two functions makes a run, and returns its seconds."""
    # A busy machine can slow either run of a pair, so this asks for two good pairs in twelve.
    ratios = []
    while sum(ratio < factor for ratio in ratios) < 2:
        assert len(ratios) < 12, f"{name}: slower by factors of {ratios}"
        ratios.append(time_tried() / time_usual())
    print(f"{name}: {ratios[-1]:.2f} of the time")


def expect_as_fast(name, time_tried, time_usual):
    expect_within(1.5, name, time_tried, time_usual)


def time_motions(commands):
    """Nothing may cut a motion short. Only the last may be a `continue`, which has to end at a halt."""
    replies, seconds = timed("debug", commands)
    if commands[-1] == "continue":
        assert replies.pop(-2).startswith("Halted"), replies[-2:]
    assert all(line.startswith("=>") for line in replies), replies[-2:]
    return seconds
