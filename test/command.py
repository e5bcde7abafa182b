"""Writes a show and runs it through $PROGRAM, for the scripts in this folder."""
import os
import resource
import signal
import subprocess


def run_show(lines, *options, most_seconds=None):
    """Returns the report. The limit is on processor time, so a busy machine doesn't count."""

    def limit_time():
        if most_seconds:
            resource.setrlimit(resource.RLIMIT_CPU, (most_seconds, most_seconds + 1))

    with open("test.show", "w") as file:
        file.write("\n".join(lines))

    command = [os.environ["PROGRAM"], "test.show", *options]
    ran = subprocess.run(command, stdout=subprocess.PIPE, text=True, preexec_fn=limit_time)
    assert ran.returncode != -signal.SIGXCPU, f"the run took over {most_seconds} s"
    assert ran.returncode == 0
    return ran.stdout
