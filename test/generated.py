"""Writes a Python project and its list, for the scripts beside this."""


def function(name):
    """Returns (line, label) pairs. A flagged line has a label, which the program never sees."""
    return [
        (f"def {name}(x):", None),
        ("    y = eval(x)", f"{name}.eval"),
        ("    try:", None),
        (f"        run_{name}(y)", None),
        ("    except:", f"{name}.except"),
        ("        pass", None),
        ("", None),
    ]


def write(project):
    """Writes the sources and the list, and returns the label of each (path, line number)."""
    labels, listing = {}, []
    for path, functions in sorted(project.items()):
        lines = [line for each in functions for line in each]
        with open(path, "w") as source:
            source.writelines(text + "\n" for text, _ in lines)
        for number, (_, label) in enumerate(lines, 1):
            if label:
                labels[path, number] = label
                listing.append(f"{path}:{number}:5: do not use {label.split('.')[1]}\n")
    with open("list", "w") as warnings:
        warnings.writelines(listing)
    return labels
