.figure { white-space: nowrap }
.ruling { white-space: normal }
