{
  "records": [
    {"package":"fern","versions":["1.0","1.1"],"any_of":["Apache-2.0","MIT"]},
    {"package":"fern","versions":["2.0"],"all_of":["Apache-2.0","Zlib"]},
    {"package":"kettle","versions":["7"],"any_of":["CDDL-1.0","GPL-2.0-only WITH Classpath-exception-2.0"]}
  ],
  "lost": [
    {"package":"fern","versions":["2.0"],"options":[["MIT","Zlib"]]}
  ],
  "review": [
    {"package":"moss","version":"0.3","license":"GPL 2 or later","folders":{"compat":"BSD"},"problems":[{"reason":"ambiguous_name","folder":"compat","name":"BSD","candidates":["BSD-2-Clause","BSD-3-Clause"],"message":"the alias table doesn't give this name one meaning"}]}
  ]
}
