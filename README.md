# Nets Over the Village

A placement game under a rain of fish, played over TCP with any line-by-line client.
