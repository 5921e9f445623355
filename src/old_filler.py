"""The Python side of old_filler.stet."""

import filler


def fill(template: str, values: dict[str, str]) -> str:
    """Returns valid text or raises an Exception, since anything else would crash the command."""
    try:
        message = filler.fill(template, values)
    except Exception:
        raise
    except BaseException as stop:  # such as sys.exit
        raise RuntimeError(f"fill was stopped by {stop!r}") from stop

    if not isinstance(message, str):
        raise TypeError(f"fill returned {type(message).__name__}, and not str")

    message.encode()  # This raises if the text has half of a surrogate pair.
    return message
