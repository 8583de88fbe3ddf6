"""Importing this gives a script what `stet test --scripts` gives those in test/.

That's the helpers, the program that `stet build` made, and its address.
"""
import os
import sys
from pathlib import Path

top = Path(__file__).resolve().parent.parent
sys.path.insert(0, str(top / "test"))
os.environ.setdefault("PROGRAM", str(top / "tmp" / "main"))
os.environ.setdefault("URL", f"http://127.0.0.1:{os.environ.get('PORT', 8080)}")
