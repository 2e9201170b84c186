# Runs the built program, for the scripts beside this file.
import os
import subprocess


# Checks the exit code, and returns the result with its stdout and stderr.
def run(*arguments, exit_code=0):
    result = subprocess.run([os.environ["PROGRAM"], *arguments], capture_output=True, text=True)
    assert result.returncode == exit_code, f"exit code {result.returncode}: {result.stderr}"
    return result
