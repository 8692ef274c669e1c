# chunksync
A Stet package that cuts data at boundaries chosen by its content, and plans how to assemble a new
version from pieces already held plus a few range requests.
