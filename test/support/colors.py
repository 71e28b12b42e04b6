"""Plain arithmetic on colors, which are numbers such as 0xFF8800. None of it is the page's."""
import functools
import re


def channels(code):
    return (code >> 16, code >> 8 & 255, code & 255)


def lights(code):
    values = [value / 255 for value in channels(code)]
    return [c / 12.92 if c <= 0.04045 else ((c + 0.055) / 1.055) ** 2.4 for c in values]


def mood_of(code):
    """A page is dark below 60 points of Oklab's lightness."""
    r, g, b = lights(code)
    long = (0.4122214708 * r + 0.5363325363 * g + 0.0514459929 * b) ** (1 / 3)
    medium = (0.2119034982 * r + 0.6806995451 * g + 0.1073969566 * b) ** (1 / 3)
    short = (0.0883024619 * r + 0.2817188376 * g + 0.6299787005 * b) ** (1 / 3)
    lightness = 0.2104542553 * long + 0.7936177850 * medium - 0.0040720468 * short
    return "dark" if lightness < 0.6 else "light"


@functools.cache
def ratio(first, second):
    def brightness(code):
        r, g, b = lights(code)
        return 0.2126 * r + 0.7152 * g + 0.0722 * b + 0.05

    darker, lighter = sorted([brightness(first), brightness(second)])
    return lighter / darker


def ratio_text(first, second):
    hundredths = int(ratio(first, second) * 100)
    return f"{hundredths // 100}.{hundredths % 100:02}"


def codes_in(text):
    return [int(digits, 16) for digits in re.findall("#([0-9a-f]{6})", text)]
