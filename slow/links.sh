#!/bin/sh
# Tries each case in test/links.py 20 times. Run it from the project's folder.
set -e
stet build site
SITE=site/tmp/site test/links.py 20
