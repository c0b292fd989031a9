name,license,exception
MIT License,MIT,
Expat,MIT,
Apache 2,Apache-2.0,
"Apache License, Version 2.0",Apache-2.0,
zlib License,Zlib,
GPL 2,GPL-2.0-only,
GPL 2 or later,GPL-2.0-or-later,
Classpath exception,,Classpath-exception-2.0
GPLv2+CE,GPL-2.0-only,Classpath-exception-2.0
Common Development and Distribution License,CDDL-1.0,
BSD,BSD-2-Clause,
BSD,BSD-3-Clause,
Public Domain,,
