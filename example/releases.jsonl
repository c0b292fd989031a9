{"package":"fern","version":"1.0","license":"MIT License or Apache 2"}
{"package":"fern","version":"1.1","license":"Apache License, Version 2.0 OR Expat"}
{"package":"fern","version":"2.0","license":"MIT or Apache 2","folders":{"vendor/zlib":"zlib"}}
{"package":"kettle","version":"7","license":"CDDL-1.0 or GPL 2 with Classpath exception"}
{"package":"moss","version":"0.3","license":"GPL 2 or later","folders":{"compat":"BSD"}}
