#!/bin/sh
# The same as test/importer.sh, for five more node types. Run it from the project's top.
exec test/importer.sh more-types
