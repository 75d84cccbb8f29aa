.day { white-space: nowrap }
small { display: inline-block }
.tag { display: inline-block; white-space: normal }
