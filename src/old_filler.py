"""The Python side of old_filler.stet."""

import filler


def fill(template: str, values: dict[str, str]) -> str:
    return filler.fill(template, values)
