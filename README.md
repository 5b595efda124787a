# Likely Birds Right Here
A UDP server that estimates which birds are likely at a place, height and season. PROTOCOL.md describes its requests.
