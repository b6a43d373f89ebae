#!/usr/bin/env python3
# License: Expat or Apache License 2.0, and GPL-2+ with Classpath exception
