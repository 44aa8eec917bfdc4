#!/bin/sh
# Adds the package to a new project, as a user would. `stet add` confirms the package's guards with
# fewer of its claims than `stet prove` uses here, so it can fail where that passes.
# It takes over a minute, so the gate leaves it out. Run it from the project's top, after changing a
# claim or a proof.
set -e

package=$PWD
project=$(mktemp -d)
trap 'rm -rf "$project"' EXIT

stet new "$project/user" tool empty
cd "$project/user"
stet add "$package" vendor/fixpoint
