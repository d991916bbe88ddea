# paperdoll
A premultiplied-alpha compositor for a dressing game. SPEC.md describes it, and NOTES.md lists its rules.
