# Search Synonym Rule Checker

Finds search rules that loop, cancel each other, or chain together until a traveler who asks for one
place is sent to another.
