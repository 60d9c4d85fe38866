# Timbers Inside a Log

A page for laying out posts and boards within both ends of a tapered log. SPEC.md has the brief.
