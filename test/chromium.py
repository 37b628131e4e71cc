"""Runs Chromium with no window."""
import os
import shutil
import subprocess
import sys
from pathlib import Path

BROWSER = shutil.which("chromium") or shutil.which("chromium-browser")


def skip_if_missing():
    if not BROWSER:
        Path(os.environ["SKIP_FILE"]).write_text("Chromium isn't installed")
        sys.exit()


def run(*arguments):
    # Chromium's sandbox can't run as root, and these pages are our own.
    sandbox = ["--no-sandbox"] if os.getuid() == 0 else []
    settings = ["--headless", "--disable-background-networking", "--user-data-dir=profile", *sandbox]
    command = [BROWSER, *settings, *arguments]
    return subprocess.run(command, check=True, capture_output=True, text=True, timeout=600).stdout
