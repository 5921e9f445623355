"""The app's older message filler, which picks an ending from a number's final digit.

    >>> fill("{amount:ablative} их", {"amount": "5"})
    '5-аас их'
"""

import re

# For each case, the ending after the digits 0 to 9.
ENDINGS = {
    "genitive": "ийн ийн ын ын ийн ын гийн гийн ын ийн".split(),
    "dative": "т д т т т д д д д д".split(),
    "accusative": "ийг ийг ыг ыг ийг ыг г г ыг ийг".split(),
    "ablative": "ээс ээс оос аас өөс аас гаас гоос аас өөс".split(),
    "instrumental": "ээр ээр оор аар өөр аар гаар гоор аар өөр".split(),
    "comitative": "тэй тэй той тай тэй тай тай той тай тэй".split(),
}

SLOT = re.compile(r"\{\{|\}\}|\{([^{}:]+)(?::([^{}:]+))?\}")


def fill(template, values):
    """Replaces {name} with a value, and {name:case} with a number and its ending."""

    def replace(match):
        name, case = match.groups()
        if name is None:
            return match.group()[0]
        value = values[name]
        if case is None:
            return value
        return f"{value}-{ENDINGS[case][int(value[-1])]}"

    return SLOT.sub(replace, template)
