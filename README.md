# Syndicated Show Fetcher

A worker that downloads a radio station's syndicated shows in airtime order. See SPEC.md.
