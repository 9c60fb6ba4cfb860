# Searched and Not Found

An HTTP service that adds up heir researchers' archive searches into coverage by village, year and
surname spelling, showing what has really been ruled out.
