v1 slope 3ff0000000000000,3ff0000000000000,3ff0000000000000 offset 0000000000000000,0000000000000000,0000000000000000 power 3ff0000000000000,3ff0000000000000,3ff0000000000000 saturation 3ff0000000000000 (added)
v2 slope 3ff199999999999a,c004000000000000,7e37e43c8800759c offset 8000000000000000,0000000000000001,3fb999999999999a power 3fd0000000000000,4008000000000000,3ff4cccccccccccd saturation 4000000000000000 (set)
v3 slope 3ff4cccccccccccd,0000000000000000,7e37e43c8800759c offset 8000000000000000,0000000000000001,3fb999999999999a power 3fd6666666666666,4002666666666666,3ff4cccccccccccd saturation 4000000000000000 (adjusted)
v4 slope 3ff4cccccccccccd,0000000000000000,7e37e43c8800759c offset 8000000000000000,0000000000000002,3fd3333333333334 power 3fd6666666666666,4002666666666666,3ff4cccccccccccd saturation 3ffb333333333333 (adjusted)
v5 slope 3ff6666666666667,3fc999999999999a,7e37e43c8800759c offset 8000000000000000,000012688b70e62d,bfd9999999999998 power 3fd70a3d70a3d70a,40028f5c28f5c28f,3ff547ae147ae148 saturation 3ffccccccccccccd (ripple 1)
v6 slope 3ff4cccccccccccd,0000000000000000,7e37e43c8800759c offset 8000000000000000,0000000000000001,3fb999999999999a power 3fd6666666666666,4002666666666666,3ff4cccccccccccd saturation 4000000000000000 (reverted to v3)
v7 slope 3ff4cccccccccccd,0000000000000000,7e37e43c8800759c offset 8000000000000000,0000000000000001,3fb999999999999a power 3fd6666666666666,4002666666666666,3ff4cccccccccccd saturation 4000000000000000 (ripple 3)
v8 slope 3ff6666666666667,3fc999999999999a,7e37e43c8800759c offset 8000000000000000,000012688b70e62d,bfd9999999999998 power 3fd70a3d70a3d70a,40028f5c28f5c28f,3ff547ae147ae148 saturation 3ffccccccccccccd (reverted to v5)
v1 slope 3ff0000000000000,3ff0000000000000,3ff0000000000000 offset 0000000000000000,0000000000000000,0000000000000000 power 3ff0000000000000,3ff0000000000000,3ff0000000000000 saturation 3ff0000000000000 (added)
v2 slope 3ff0000000000000,3ff0000000000002,3ff0000000000001 offset 0000000000000000,0000000000000000,0000000000000000 power 3ff0000000000000,3ff0000000000000,3ff0000000000000 saturation 3ff0000000000000 (adjusted)
v3 slope 3ff199999999999a,3ff3333333333335,3ff4ccccccccccce offset 0000000000000000,000012688b70e62b,bfe6666666666666 power 3ff028f5c28f5c29,3ff051eb851eb852,3ff07ae147ae147b saturation 3ff199999999999a (ripple 1)
v4 slope 3ff199999999999a,3ff3333333333335,3ff4ccccccccccce offset 3fb999999999999a,3fc999999999999a,bfd9999999999999 power 3ff028f5c28f5c29,3ff051eb851eb852,3ff07ae147ae147b saturation 3fe3333333333334 (ripple 2)
v1 slope 3ff0000000000000,3ff0000000000000,3ff0000000000000 offset 0000000000000000,0000000000000000,0000000000000000 power 3ff0000000000000,3ff0000000000000,3ff0000000000000 saturation 3ff0000000000000 (added)
v2 slope 3ff199999999999a,3ff3333333333333,3ff4cccccccccccd offset 0000000000000000,000012688b70e62b,bfe6666666666666 power 3ff028f5c28f5c29,3ff051eb851eb852,3ff07ae147ae147b saturation 3ff199999999999a (ripple 1)
v3 slope 3ff199999999999a,3ff3333333333333,3ff4cccccccccccd offset 3fb999999999999a,3fc999999999999a,bfd9999999999999 power 3ff028f5c28f5c29,3ff051eb851eb852,3ff07ae147ae147b saturation 3fe3333333333334 (ripple 2)
v1 slope 3ff0000000000000,3ff0000000000000,3ff0000000000000 offset 0000000000000000,0000000000000000,0000000000000000 power 3ff0000000000000,3ff0000000000000,3ff0000000000000 saturation 3ff0000000000000 (added)
v2 slope 3ff0000000000000,3ff0000000000000,3ff0000000000000 offset 3fb999999999999a,3fc999999999999a,3fd3333333333333 power 3ff0000000000000,3ff0000000000000,3ff0000000000000 saturation 3fe0000000000000 (ripple 2)
