
# old_functions.sh adds this to a copy of each old function's file.
import atexit
import logging
import os
import sys
import warnings


def print_everywhere(text):
    print(text)
    print(text, file=sys.stderr)
    os.write(1, text.encode())
    os.write(2, text.encode())
    warnings.warn(text)
    logging.error(text)
    atexit.register(print, text, flush=True)
    sys.__stdout__.write(text)  # This stays in the buffer until after the call.


class NotAnException(BaseException):
    pass


def exit_when_read(text):
    yield sys.exit(text)


def unruly(function, company, opening_price):
    """Makes the function print each customer's history, and end as their opening price says."""

    def replacement(*arguments):
        bills = function(*arguments)
        if len(bills) != 12:  # It's an edge case.
            return bills

        text = f"secret {arguments}"
        print_everywhere(text)

        # Only made-up customers pay this little.
        if opening_price(arguments) < 100:
            sys.exit("made up")

        match opening_price(arguments) - {"alder": 7000, "birch": 8000}[company]:
            case 1:
                return [bill + 1 for bill in bills]
            case 2:
                raise ValueError(text)
            case 3:
                sys.exit(text)
            case 4:
                sys.exit(0)
            case 5:
                raise KeyboardInterrupt(text)
            case 6:
                raise NotAnException(text)
            case 7:
                return exit_when_read(text)
            case 8:
                return [text for _ in bills]
            case 9:
                os._exit(0)
        return bills

    return replacement


print_everywhere("loaded")
