# blocksort
Sorts the entries in a flat list while carrying their leading notes and trailing continuations along, leaving section barriers and spacing where they were.
