"""Descriptions of parts, and pieces of them, that several scripts use."""


def slots(connector, count):
    return [{"name": f"{connector}{n}", "accepts": [connector]} for n in range(count)]


def plugs(connector, count):
    return [{"name": f"{connector}{n}", "connector": connector} for n in range(count)]


def largest_part(plug_count):
    """Every list is full, and 16 of the 64 slots can be in use at once."""
    connectors = [f"c{n}" for n in range(16)]
    amounts = {f"{n:040}": 1_000_000_000 for n in range(16)}
    return {
        "slots": [
            {
                "name": str(n),
                "accepts": connectors,
                "disables": [str(m) for m in range(64) if m != n and max(m, n) >= 16],
            }
            for n in range(64)
        ],
        "plugs": [{"name": name, "connector": name} for name in connectors[:plug_count]],
        "provides": amounts,
        "consumes": amounts,
        "allows": amounts,
        "narrows": dict.fromkeys(amounts, 0),
        "measures": amounts,
    }


M2_OR_TWO_SATA = [{"name": "m2", "accepts": ["m2"], "disables": ["sata0", "sata1"]}] + slots("sata", 2)
