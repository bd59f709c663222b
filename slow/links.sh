#!/bin/sh
# The ticket's 20 tries of each case. Run it from the project's folder.
set -e
stet build site
SITE=site/tmp/site test/links.py 20
