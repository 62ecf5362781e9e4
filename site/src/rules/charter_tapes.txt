R20 U95 W20 L34 R28 W85 U135 W20 L42 R28 W85 W45 U125 W20 R50 L28 W85 U116 W20 L34 R28 W85 W135 U124 W20 R18 L42 R28 W85 U161 W20
U99 W20 L34 R28 W85 W15 U154 W20 R34 L28 W85 U150 W20 L34 R28 W85 R12 U152 W20 L34 R28 W85 W315 U138 W20 R34 L28 W85 U163 W20 R18 L50 R28 W85 U150 W20
U104 W20 R34 L28 W85 U125 W20 L42 R28 W85 U122 W20 R42 L28 W85 L12 W60 U126 W20 L18 R42 L28 W85 L16 W75 U120 W20 R42 L28 W85 W60 U126 W20 R18 L50 R28 W85 R22 W75 U127 W20 L34 R34 L28 W85 U124 W20 L18 R50 L28 W85 U157 W20
U106 W20 R34 L28 W85 U152 W20 L34 R28 W85 U165 W20 R34 L28 W85 U165 W20 L50 R28 W85 R36 W120 U150 W20 R42 L28 W85 L40 W90 U172 W20 R34 L28 W85 W60 U160 W20 L42 R28 W85 R27 W120 U157 W20 L18 R42 L28 W85 U154 W20
U107 W20 L34 R28 W85 U118 W20 L34 R28 W85 R25 U131 W20 L42 R28 W85 W45 U117 W20 R42 L28 W85 U125 W20 L42 R28 W85 U158 W20
U104 W20 R34 L28 W85 U188 W20 L50 R28 W85 R36 W60 U178 W20 L34 R28 W85 W30 U192 W20 R34 L28 W85 W120 U184 W20 L42 R28 W85 U160 W20
U95 W20 R34 L28 W85 U124 W20 L42 R28 W85 L12 W630 U126 W20 R18 L34 R28 W85 L12 W75 U123 W20 R18 L34 R28 W85 W30 U129 W20 L34 R28 W85 R20 W15 U128 W20 L18 R50 L28 W85 L23 U120 W20 L34 R28 W85 U135 W20 R42 L28 W85 U151 W20
U105 W20 L34 R28 W85 U160 W20 L34 R28 W85 R45 W75 U149 W20 L34 R28 W85 L27 U173 W20 R42 L28 W85 L20 U156 W20 L34 R28 W85 W60 U162 W20 R42 L28 W85 W165 U166 W20 L34 R28 W85 R23 U154 W20 R34 L34 R28 W85 U156 W20
U101 W20 L34 R28 W85 U163 W20 L34 R28 W85 U168 W20 L34 R28 W85 W60 U167 W20 R42 L28 W85 U157 W20
U107 W20 L34 R28 W85 R12 U137 W20 L18 R42 L28 W85 U153 W20 L34 R28 W85 R17 U154 W20 R18 L34 R28 W85 L11 W30 U153 W20 L34 R28 W85 R11 W180 U150 W20 L18 R50 L28 W85 U152 W20
U98 W20 L34 R28 W85 R32 U131 W20 L42 R28 W85 W30 U127 W20 R34 L28 W85 U122 W20 L42 R28 W85 R49 U118 W20 L42 R28 W85 L19 W15 U125 W20 L34 R28 W85 W90 U130 W20 L34 R28 W85 R25 W120 U122 W20 L18 R50 L28 W85 U158 W20
U95 W20 L34 R28 W85 U172 W20 R42 L28 W85 U161 W20 L34 R28 W85 R24 U150 W20 L42 R28 W85 U165 W20 L34 R28 W85 R33 W45 U156 W20 L42 R28 W85 U164 W20 L34 R28 W85 R14 W60 U156 W20 L18 R50 L28 W85 U162 W20
U106 W20 L34 R28 W85 W15 U119 W20 R34 L28 W85 U117 W20 L34 R28 W85 W45 U132 W20 R18 L42 R28 W85 U125 W20 L42 R28 W85 U157 W20
U95 W20 R34 L28 W85 W105 U186 W20 L42 R28 W85 U198 W20 R34 L28 W85 W60 U183 W20 L42 R28 W85 W60 U191 W20 L42 R28 W85 U153 W20
U100 W20 R34 L28 W85 U151 W20 L50 R28 W85 R16 W120 U134 W20 L34 R28 W85 R12 U148 W20 L42 R28 W85 R21 U157 W20 L42 R28 W85 U132 W20 R42 L28 W85 U146 W20 L42 R28 W85 U163 W20
U105 W20 R34 L28 W85 L12 U156 W20 R34 L28 W85 U161 W20 L34 R28 W85 W180 U159 W20 R42 L28 W85 L21 W120 U164 W20 L42 R28 W85 R20 U154 W20 L42 R28 W85 R21 U164 W20 L34 R28 W85 L27 W120 U163 W20 R34 L42 R28 W85 U155 W20
U95 W20 L34 R28 W85 W60 U131 W20 L34 R28 W85 R25 W75 U127 W20 R34 L28 W85 U119 W20 L42 R28 W85 R28 U121 W20 L50 R28 W85 U163 W20
U93 W20 L34 R28 W85 W15 U154 W20 R34 L28 W85 W105 U155 W20 L42 R28 W85 W120 U146 W20 L42 R28 W85 R61 U154 W20 L42 R28 W85 U140 W20 L42 R28 W85 U164 W20
U101 W20 L34 R28 W85 U128 W20 R34 L28 W85 R19 W120 U116 W20 L50 R28 W85 W405 U131 W20 L18 R50 L28 W85 U122 W20 R34 L28 W85 R12 W45 U127 W20 L18 R42 L28 W85 L35 U118 W20 R18 L50 R28 W85 U128 W20 L34 R28 W85 U159 W20
W60 U106 W20 R42 L28 W85 W60 U130 W20 R42 L28 W85 L61 U143 W20 R50 L28 W85 L28 U144 W20 R42 L28 W85 U143 W20 L34 R28 W85 U143 W20 L34 R28 W85 W120 U139 W20 L18 R50 L28 W85 W105 U135 W20 R18 L50 R28 W85 R23 U142 W20 R18 L42 R28 W85 U156 W20
R20 U97 W20 L34 R28 W85 U172 W20 R34 L28 W85 L20 U157 W20 R34 L28 W85 U180 W20 R34 L28 W85 U150 W20
L20 W120 U105 W20 R18 L34 R28 W85 W75 U147 W20 L34 R28 W85 R20 U140 W20 L42 R28 W85 U160 W20 L42 R28 W85 R41 W60 U142 W20 L34 R42 L28 W85 R20 W30 U156 W20 R18 L50 R28 W85 U156 W20
U97 W20 R34 L28 W85 W90 U130 W20 L42 R28 W85 L12 W60 U124 W20 R50 L28 W85 U123 W20 L42 R28 W85 R32 W15 U123 W20 L50 R28 W85 U122 W20 L34 R28 W85 U132 W20 R34 L42 R28 W85 W120 U121 W20 L18 R42 L28 W85 U159 W20
U99 W20 L34 R28 W85 R52 U142 W20 L50 R28 W85 U139 W20 R34 L28 W85 W270 U145 W20 L18 R34 L28 W85 U133 W20 L34 R34 L28 W85 R36 W60 U137 W20 R18 L50 R28 W85 U144 W20 L50 R28 W85 W180 U138 W20 R42 L28 W85 U145 W20 L18 R42 L28 W85 U158 W20
U97 W20 L34 R28 W85 U133 W20 L34 R28 W85 U121 W20 R42 L28 W85 R24 W15 U120 W20 L18 R42 L28 W85 U122 W20 L50 R28 W85 U163 W20
U93 W20 R34 L28 W85 U161 W20 R26 L28 W85 W120 U149 W20 L18 R34 L28 W85 L25 W90 U152 W20 R42 L28 W85 W180 U138 W20 L42 R28 W85 W15 U164 W20 R50 L28 W85 U149 W20
U99 W20 R34 L28 W85 U149 W20 L18 R34 L28 W85 W120 U150 W20 L34 R28 W85 R32 U139 W20 L50 R28 W85 W60 U148 W20 L42 R28 W85 R29 U148 W20 R34 L28 W85 W120 U142 W20 R18 L42 R28 W85 U156 W20
U102 W20 L26 R28 W85 L15 W300 U133 W20 L42 R28 W85 W60 R60 W180 U144 W20 L18 R34 L28 W85 R12 W45 U147 W20 L18 R34 L28 W85 W30 U136 W20 R34 L28 W85 U143 W20 L34 R34 L28 W85 W60 U131 W20 R18 L42 R28 W85 U153 W20 L18 R50 L28 W85 U128 W20 R18 L42 R28 W85 U164 W20
L40 U98 W20 R42 L28 W85 U171 W20 R42 L28 W85 U167 W20 R34 L28 W85 U157 W20 L50 R28 W85 U163 W20
U105 W20 L34 R28 W85 W15 U139 W20 R34 L28 W85 U156 W20 R42 L28 W85 L19 U145 W20 R42 L28 W85 L21 W120 U150 W20 R18 L42 R28 W85 R15 W60 U153 W20 R42 L28 W85 U157 W20
U100 W20 L34 R28 W85 U150 W20 R34 L28 W85 W30 U136 W20 R34 L28 W85 L32 W120 U145 W20 L42 R28 W85 R38 W150 U155 W20 L34 R28 W85 U145 W20 R18 L42 R28 W85 W30 U149 W20 L18 R50 L28 W85 U150 W20
U107 W20 L26 R28 W85 U129 W20 R34 L28 W85 U138 W20 L42 R28 W85 W60 U143 W20 L42 R28 W85 R13 U143 W20 R42 L28 W85 W225 U147 W20 R42 L28 W85 U134 W20 L34 R28 W85 U149 W20 L18 R50 L28 W85 U131 W20 L18 R50 L28 W85 U160 W20
U93 W20 R34 L28 W85 L12 U168 W20 R34 L28 W85 W90 U172 W20 L18 R42 L28 W85 U163 W20 R34 L28 W85 U160 W20
W180 U103 W20 R34 L28 W85 L12 W75 U143 W20 L34 R28 W85 R12 U153 W20 L34 R28 W85 U158 W20 R42 L28 W85 R12 W105 U149 W20 L42 R28 W85 W30 U137 W20 R34 L28 W85 U163 W20
U104 W20 L34 R28 W85 R12 U144 W20 L42 R28 W85 W60 U138 W20 L42 R28 W85 R41 W120 U144 W20 L34 R28 W85 R13 W45 U148 W20 L34 R28 W85 R13 W330 U158 W20 L18 R42 L28 W85 W30 U134 W20 L34 R42 L28 W85 U161 W20
U98 W20 L34 R28 W85 U165 W20 L34 R28 W85 R25 W120 U155 W20 R42 L28 W85 W240 U169 W20 R18 L50 R28 W85 L56 W75 U149 W20 R50 L28 W85 R31 W15 U174 W20 L18 R34 L28 W85 W15 U149 W20 R34 L28 W85 W60 U166 W20 R18 L50 R28 W85 U156 W20
U95 W20 L34 R28 W85 U123 W20 R34 L28 W85 U129 W20 L34 R28 W85 W90 U132 W20 R18 L42 R28 W85 W90 U114 W20 L34 R28 W85 U163 W20
U97 W20 R34 L28 W85 U155 W20 L34 R28 W85 U152 W20 L34 R28 W85 U142 W20 L34 R28 W85 R25 U151 W20 L18 R50 L28 W85 U159 W20 R34 L28 W85 U150 W20
U102 W20 R34 L28 W85 U125 W20 L50 R28 W85 R16 W120 U127 W20 L42 R28 W85 W15 U116 W20 R42 L28 W85 R40 U122 W20 L34 R34 L28 W85 W180 U128 W20 L50 R28 W85 R36 W60 U136 W20 L18 R50 L28 W85 U119 W20 R34 L28 W85 U156 W20
U106 W20 R34 L28 W85 W240 U158 W20 L18 R34 L28 W85 W60 U149 W20 L50 R28 W85 R28 U175 W20 R42 L28 W85 W45 U150 W20 L42 R28 W85 R20 W135 U168 W20 L34 R34 L28 W85 R48 W60 U160 W20 L50 R28 W85 U164 W20 L42 R28 W85 U151 W20
U101 W20 L34 R28 W85 U173 W20 R42 L28 W85 W75 U157 W20 R34 L28 W85 L20 U172 W20 L18 R42 L28 W85 U153 W20
U104 W20 R34 L28 W85 U177 W20 L50 R28 W85 U186 W20 R42 L28 W85 W105 U188 W20 L18 R42 L28 W85 W15 U201 W20 R34 L28 W85 U150 W20
U105 W20 L34 R28 W85 R32 W90 U114 W20 L42 R28 W85 U124 W20 R34 L28 W85 L11 U137 W20 R34 L28 W85 W90 U114 W20 L18 R42 L28 W85 W90 U137 W20 R34 L28 W85 L22 W120 U114 W20 R34 L28 W85 W30 U131 W20 L18 R42 L28 W85 U155 W20
U94 W20 R34 L28 W85 U167 W20 R26 L28 W85 U161 W20 L50 R28 W85 R11 U158 W20 L34 R28 W85 U163 W20 R42 L28 W85 U157 W20 R18 L50 R28 W85 U157 W20 L42 R28 W85 W240 U170 W20 L18 R50 L28 W85 U154 W20
L20 W60 U102 W20 R34 L28 W85 U129 W20 L34 R28 W85 U126 W20 L34 R28 W85 R12 U125 W20 R50 L28 W85 W180 U113 W20 R42 L28 W85 U161 W20
U97 W20 R34 L28 W85 U190 W20 L18 R34 L28 W85 U189 W20 L42 R28 W85 R20 W60 U186 W20 L42 R28 W85 U193 W20 R18 L42 R28 W85 U151 W20
R20 U95 W20 L34 R28 W85 U134 W20 L18 R34 L28 W85 W30 U126 W20 L42 R28 W85 R25 U113 W20 R34 L28 W85 L52 U125 W20 R50 L28 W85 R11 W90 U130 W20 R42 L28 W85 L20 W60 U119 W20 R34 L28 W85 L12 U137 W20 L34 R28 W85 U152 W20
U102 W20 L34 R28 W85 U132 W20 R34 L28 W85 U147 W20 R34 L28 W85 W150 U134 W20 L34 R28 W85 W105 U149 W20 R42 L28 W85 L40 W45 U138 W20 R42 L28 W85 W75 U137 W20 L34 R34 L28 W85 R46 U147 W20 L50 R28 W85 U135 W20 R18 L50 R28 W85 U160 W20
U105 W20 L34 R28 W85 R12 W30 U119 W20 L42 R28 W85 U127 W20 L34 R28 W85 R13 U123 W20 R50 L28 W85 U121 W20 L42 R28 W85 U161 W20
U95 W20 R34 L28 W85 L12 W15 U150 W20 R34 L28 W85 L13 W60 U154 W20 R34 L28 W85 L12 U145 W20 R42 L28 W85 W30 U151 W20 R42 L28 W85 L42 U156 W20 L42 R28 W85 U155 W20
L20 U107 W20 R34 L28 W85 W15 U118 W20 R34 L28 W85 U132 W20 L42 R28 W85 U121 W20 R18 L42 R28 W85 W150 U124 W20 L18 R42 L28 W85 U127 W20 L42 R28 W85 R16 W60 U128 W20 R42 L28 W85 W60 U122 W20 L18 R50 L28 W85 U152 W20
U100 W20 L34 R28 W85 R12 U138 W20 L42 R28 W85 U145 W20 L42 R28 W85 R41 W480 U140 W20 R50 L28 W85 W15 U138 W20 L50 R28 W85 W60 U142 W20 R34 L28 W85 L32 U139 W20 R42 L28 W85 L41 W60 U149 W20 R18 L50 R28 W85 R43 W150 U127 W20 R18 L50 R28 W85 U163 W20
U97 W20 L34 R28 W85 R12 U120 W20 L42 R28 W85 U133 W20 R42 L28 W85 W60 U120 W20 R42 L28 W85 U124 W20 L18 R42 L28 W85 U162 W20
U92 W20 L34 R28 W85 R32 W60 U198 W20 L50 R28 W85 U178 W20 R34 L28 W85 U187 W20 R26 L28 W85 W105 U189 W20 R34 L28 W85 U162 W20
W60 U102 W20 R34 L28 W85 W120 U149 W20 R42 L28 W85 L53 W60 U143 W20 R18 L42 R28 W85 R15 U137 W20 L34 R28 W85 U155 W20 L34 R28 W85 R26 W180 U138 W20 R42 L28 W85 L19 U156 W20 R18 L50 R28 W85 U150 W20
W60 U97 W20 R18 L34 R28 W85 U143 W20 R42 L28 W85 W60 U139 W20 L50 R28 W85 W15 U146 W20 L34 R28 W85 L11 W105 U141 W20 R42 L28 W85 U139 W20 R42 L28 W85 L20 W180 U142 W20 L42 R28 W85 R20 W180 U137 W20 R42 L28 W85 U142 W20 L18 R42 L28 W85 U154 W20
U94 W20 L34 R28 W85 U133 W20 R42 L28 W85 L28 W30 U123 W20 R42 L28 W85 L20 U123 W20 R18 L34 R28 W85 U130 W20 R18 L42 R28 W85 U153 W20
U98 W20 R34 L28 W85 U144 W20 R26 L28 W85 U164 W20 L42 R28 W85 R23 U138 W20 L34 R28 W85 U152 W20 R34 L28 W85 W120 U155 W20 L50 R28 W85 U155 W20
U107 W20 L34 R28 W85 R52 U117 W20 L50 R28 W85 W15 U130 W20 L18 R34 L28 W85 U123 W20 L42 R28 W85 R41 W75 U127 W20 L34 R42 L28 W85 U123 W20 L18 R42 L28 W85 R24 U117 W20 R42 L28 W85 L39 U128 W20 R34 L50 R28 W85 U159 W20
U97 W20 R34 L28 W85 W135 U144 W20 R42 L28 W85 L13 U140 W20 R50 L28 W85 L48 U142 W20 L34 R28 W85 W60 U140 W20 R42 L28 W85 W180 U133 W20 L50 R28 W85 W30 U151 W20 R34 L34 R28 W85 U141 W20 L18 R50 L28 W85 L12 U133 W20 L34 R28 W85 U160 W20
U102 W20 R34 L28 W85 L12 U166 W20 R34 L28 W85 W75 U167 W20 L50 R28 W85 W15 U160 W20 R50 L28 W85 U161 W20
U99 W20 L34 R28 W85 U186 W20 L34 R28 W85 R25 W45 U196 W20 L34 R28 W85 R32 U184 W20 L18 R34 L28 W85 W120 U185 W20 L42 R28 W85 U156 W20
U94 W20 R34 L28 W85 L12 U151 W20 L42 R28 W85 W15 U153 W20 L42 R28 W85 R60 U140 W20 L42 R28 W85 W120 U145 W20 L42 R28 W85 W15 U147 W20 R42 L28 W85 W30 U137 W20 R34 L28 W85 U164 W20
U98 W20 R34 L28 W85 U166 W20 L34 R28 W85 U159 W20 L34 R28 W85 R32 U159 W20 L34 R28 W85 U163 W20 L18 R50 L28 W85 U151 W20 R34 L50 R28 W85 L42 W60 U164 W20 R50 L28 W85 U164 W20 L18 R42 L28 W85 U157 W20
U101 W20 R34 L28 W85 U166 W20 R26 L28 W85 L17 W90 U164 W20 R34 L28 W85 U163 W20 L50 R28 W85 U162 W20
U96 W20 L34 R28 W85 R12 U196 W20 L34 R28 W85 R13 U188 W20 L42 R28 W85 R40 W120 U186 W20 L18 R42 L28 W85 W60 U188 W20 L42 R28 W85 U152 W20
U99 W20 R34 L28 W85 U145 W20 L34 R28 W85 R20 W765 U153 W20 L18 R34 L28 W85 W180 U141 W20 L42 R28 W85 W15 U139 W20 R42 L28 W85 W60 U149 W20 L50 R28 W85 R20 U150 W20 L50 R28 W85 U155 W20
U99 W20 R34 L28 W85 U158 W20 R26 L28 W85 L17 U162 W20 L18 R42 L28 W85 W120 U166 W20 R42 L28 W85 W180 U159 W20 R34 L28 W85 W60 U163 W20 L50 R28 W85 L20 W45 U155 W20 R34 L34 R28 W85 W180 U163 W20 R18 L50 R28 W85 U156 W20
U105 W20 L34 R28 W85 W45 U127 W20 R42 L28 W85 L28 W30 U115 W20 R34 L28 W85 U123 W20 R42 L28 W85 W135 U133 W20 R42 L28 W85 U153 W20
U104 W20 L34 R28 W85 R12 W15 U148 W20 L42 R28 W85 R41 W240 U150 W20 R18 L50 R28 W85 W90 U152 W20 L34 R28 W85 U141 W20 L42 R28 W85 R17 U149 W20 L50 R28 W85 U162 W20
U97 W20 R34 L28 W85 L12 W150 U155 W20 R42 L28 W85 U137 W20 R34 L28 W85 L13 U144 W20 R34 L28 W85 L13 U154 W20 L18 R34 L28 W85 U137 W20 R34 L28 W85 L21 W300 U152 W20 R34 L50 R28 W85 U155 W20
U95 W20 L34 R28 W85 R52 U147 W20 L50 R28 W85 L10 W270 U142 W20 L50 R28 W85 R47 U131 W20 L42 R28 W85 R21 U144 W20 L42 R28 W85 L18 U145 W20 L42 R28 W85 U136 W20 R42 L28 W85 U142 W20 R18 L50 R28 W85 R23 W180 U139 W20 L18 R50 L28 W85 U160 W20
U104 W20 R34 L28 W85 U160 W20 R26 L28 W85 L17 W105 U164 W20 L42 R28 W85 R20 W15 U177 W20 R34 L28 W85 U151 W20
U94 W20 L34 R28 W85 R32 W135 U158 W20 L42 R28 W85 R21 U150 W20 L50 R28 W85 U153 W20 R34 L28 W85 U145 W20 L34 R28 W85 R28 W60 U153 W20 R42 L28 W85 U153 W20
U106 W20 L34 R28 W85 R12 W60 U112 W20 L34 R28 W85 U138 W20 R34 L28 W85 W90 U120 W20 R34 L28 W85 L12 U130 W20 R42 L28 W85 L20 W60 U122 W20 R34 L28 W85 L13 W60 U129 W20 L18 R50 L28 W85 U123 W20 L34 R28 W85 U151 W20
U105 W20 L34 R28 W85 U141 W20 L34 R28 W85 W60 R65 U141 W20 L42 R28 W85 U137 W20 L34 R28 W85 W105 U132 W20 L34 R28 W85 U149 W20 L34 R28 W85 R18 W60 U141 W20 R42 L28 W85 L39 U138 W20 R50 L28 W85 W180 U136 W20 R18 L50 R28 W85 U161 W20
U101 W20 R34 L28 W85 W45 U166 W20 L42 R28 W85 U165 W20 R34 L28 W85 U174 W20 L42 R28 W85 U150 W20
U95 W20 R34 L28 W85 W135 U155 W20 L42 R28 W85 W15 U154 W20 R34 L28 W85 U142 W20 L42 R28 W85 W60 U146 W20 R50 L28 W85 U163 W20 L42 R28 W85 U151 W20
U100 W20 R34 L28 W85 U124 W20 L50 R28 W85 R16 W435 U118 W20 R34 L28 W85 W105 U135 W20 L18 R42 L28 W85 U122 W20 R34 L28 W85 W15 U120 W20 L50 R28 W85 U133 W20 L34 R28 W85 W180 U121 W20 L18 R50 L28 W85 U158 W20
U97 W20 R34 L28 W85 L12 U144 W20 R34 L28 W85 U141 W20 L18 R42 L28 W85 U136 W20 L42 R28 W85 R11 W30 U137 W20 R34 L28 W85 U152 W20 L18 R42 L28 W85 U131 W20 R34 L28 W85 L20 W150 U152 W20 R18 L42 R28 W85 L24 W90 U139 W20 R42 L28 W85 U152 W20
U105 W20 L34 R28 W85 R12 W30 U119 W20 L42 R28 W85 R21 U126 W20 L42 R28 W85 R20 U118 W20 R42 L28 W85 L19 W105 U134 W20 R42 L28 W85 U154 W20
U97 W20 L34 R28 W85 W165 U193 W20 R50 L28 W85 U191 W20 L42 R28 W85 U180 W20 R34 L28 W85 W150 U183 W20 L42 R28 W85 U162 W20
U97 W20 R34 L28 W85 W15 U148 W20 L18 R34 L28 W85 U151 W20 R34 L28 W85 L13 U143 W20 R34 L28 W85 L12 U141 W20 R50 L28 W85 L29 U153 W20 R42 L28 W85 L21 W120 U141 W20 R34 L28 W85 U157 W20
U95 W20 L34 R28 W85 R52 U148 W20 L34 R28 W85 L26 W120 U139 W20 R34 L28 W85 L13 W15 U132 W20 R42 L28 W85 L41 U141 W20 R50 L28 W85 R10 U143 W20 R42 L28 W85 L40 W75 U147 W20 R34 L28 W85 W120 U139 W20 L50 R28 W85 U147 W20 R34 L34 R28 W85 U150 W20
U100 W20 R34 L28 W85 L12 W30 U160 W20 R34 L28 W85 W60 U171 W20 L50 R28 W85 U174 W20 R50 L28 W85 U151 W20
U105 W20 L34 R28 W85 R12 U177 W20 L42 R28 W85 R21 W60 U191 W20 L34 R28 W85 W60 U189 W20 L42 R28 W85 R33 U190 W20 R34 L28 W85 U154 W20
U94 W20 L34 R28 W85 W15 U158 W20 R34 L28 W85 U132 W20 R34 L28 W85 L32 W120 U149 W20 L42 R28 W85 R60 U146 W20 L42 R28 W85 W240 U147 W20 R18 L42 R28 W85 W165 U154 W20 R34 L28 W85 U151 W20
U106 W20 L34 R28 W85 U137 W20 R34 L28 W85 U138 W20 R34 L28 W85 U141 W20 L18 R34 L28 W85 W195 U143 W20 L34 R28 W85 R11 W180 U142 W20 L34 R50 L28 W85 W60 U137 W20 R18 L42 R28 W85 L11 W120 U144 W20 L18 R50 L28 W85 U132 W20 R34 L42 R28 W85 U161 W20
U93 W20 R34 L28 W85 W120 U179 W20 L42 R28 W85 U154 W20 R34 L28 W85 L24 U178 W20 R34 L28 W85 U152 W20
U105 W20 L34 R28 W85 R12 W30 U152 W20 L34 R28 W85 W90 U149 W20 R42 L28 W85 L27 W120 U141 W20 L42 R28 W85 R40 W15 U151 W20 R42 L28 W85 L20 W270 U147 W20 R18 L42 R28 W85 U161 W20
U93 W20 R34 L28 W85 U127 W20 L18 R34 L28 W85 U131 W20 R34 L28 W85 L13 W15 U122 W20 R50 L28 W85 L28 W150 U120 W20 L18 R42 L28 W85 W180 U138 W20 R18 L42 R28 W85 W60 U125 W20 L42 R28 W85 W30 U112 W20 R42 L28 W85 U163 W20
U100 W20 R34 L28 W85 L12 U145 W20 R34 L28 W85 U131 W20 L50 R28 W85 R15 U146 W20 L18 R42 L28 W85 L15 U139 W20 R18 L42 R28 W85 W120 U144 W20 R34 L34 R28 W85 U141 W20 L34 R28 W85 U136 W20 L34 R28 W85 U147 W20 L42 R28 W85 U152 W20
U101 W20 L34 R28 W85 U118 W20 R42 L28 W85 U138 W20 R42 L28 W85 L28 W60 U114 W20 R42 L28 W85 W30 U134 W20 L42 R28 W85 U148 W20
U92 W20 L34 R28 W85 U191 W20 L34 R28 W85 U190 W20 R42 L28 W85 W45 U182 W20 R42 L28 W85 U197 W20 R42 L28 W85 U154 W20
U93 W20 L34 R28 W85 W30 U153 W20 L18 R34 L28 W85 U142 W20 R42 L28 W85 L16 W420 U154 W20 L18 R50 L28 W85 W45 U146 W20 R34 L28 W85 U145 W20 R42 L28 W85 L17 U136 W20 R50 L28 W85 U162 W20
U103 W20 R34 L28 W85 W255 U151 W20 L18 R34 L28 W85 U174 W20 L18 R42 L28 W85 R23 W285 U154 W20 L34 R34 L28 W85 W240 U163 W20 R42 L28 W85 L32 U155 W20 R34 L28 W85 L10 W120 U156 W20 R18 L42 R28 W85 W75 U173 W20 R18 L42 R28 W85 U151 W20
U93 W20 R34 L28 W85 U132 W20 R34 L28 W85 L25 U130 W20 R42 L28 W85 L20 W60 U121 W20 R42 L28 W85 U117 W20 L42 R28 W85 U163 W20
U103 W20 R34 L28 W85 U145 W20 L34 R28 W85 W15 U157 W20 R42 L28 W85 U141 W20 L42 R28 W85 W180 U148 W20 L42 R28 W85 R20 W60 U153 W20 R42 L28 W85 U159 W20
U104 W20 L34 R28 W85 W30 U140 W20 L34 R28 W85 R24 W30 U146 W20 L34 R28 W85 R33 U141 W20 L42 R28 W85 U146 W20 R34 L28 W85 W15 U154 W20 L42 R28 W85 U145 W20 R18 L42 R28 W85 U155 W20
U102 W20 L34 R28 W85 W30 U163 W20 R42 L28 W85 U160 W20 L34 R28 W85 W120 U161 W20 R42 L28 W85 U160 W20 L42 R28 W85 W60 U152 W20 R34 L28 W85 W240 U170 W20 R18 L42 R28 W85 W60 U161 W20 L18 R42 L28 W85 U152 W20
U100 W20 L34 R28 W85 R12 W30 U126 W20 R34 L28 W85 U125 W20 L34 R28 W85 W90 U122 W20 R42 L28 W85 L20 W45 U124 W20 R34 L28 W85 U159 W20
U99 W20 L34 R28 W85 R12 W15 U181 W20 L42 R28 W85 R21 W60 U197 W20 L34 R28 W85 W15 U184 W20 R42 L28 W85 L27 W45 U191 W20 R42 L28 W85 U154 W20
U105 W20 L34 R28 W85 R32 W45 U137 W20 L42 R28 W85 R21 W150 U147 W20 R42 L28 W85 L40 W15 U142 W20 L34 R28 W85 R12 U155 W20 L34 R28 W85 U144 W20 R42 L28 W85 U145 W20 R18 L50 R28 W85 U156 W20
U107 W20 L26 R28 W85 U126 W20 R34 L28 W85 W360 U148 W20 L18 R42 L28 W85 U134 W20 R34 L28 W85 U149 W20 L34 R34 L28 W85 U143 W20 R34 L28 W85 R18 W60 U134 W20 R18 L50 R28 W85 L15 U137 W20 R34 L50 R28 W85 W90 U141 W20 L18 R50 L28 W85 U162 W20
U104 W20 R34 L28 W85 U128 W20 R34 L28 W85 L45 U125 W20 R42 L28 W85 W30 U118 W20 L34 R28 W85 R31 W15 U132 W20 L42 R28 W85 U149 W20
U93 W20 R34 L28 W85 U201 W20 L18 R42 L28 W85 W30 U179 W20 R34 L28 W85 L21 U182 W20 L42 R28 W85 U200 W20 L34 R28 W85 U151 W20
U103 W20 L34 R28 W85 W60 U121 W20 L34 R28 W85 R45 U126 W20 L50 R28 W85 W75 U130 W20 R34 L28 W85 W75 U112 W20 R34 L28 W85 W180 U136 W20 L50 R28 W85 R12 W60 U123 W20 L42 R28 W85 R20 W360 U117 W20 L18 R50 L28 W85 U163 W20
W60 U97 W20 R18 L34 R28 W85 W60 U139 W20 R42 L28 W85 L32 W60 U142 W20 L34 R28 W85 U149 W20 R42 L28 W85 U137 W20 L34 R28 W85 W1125 U138 W20 L34 R42 L28 W85 R44 W60 U148 W20 L42 R28 W85 W225 U130 W20 R42 L28 W85 L20 W240 U139 W20 R18 L50 R28 W85 U162 W20
U93 W20 R34 L28 W85 U176 W20 L34 R28 W85 U161 W20 R34 L28 W85 L12 U175 W20 R42 L28 W85 U151 W20
U104 W20 L34 R28 W85 R12 U180 W20 L42 R28 W85 R21 W60 U189 W20 L34 R28 W85 R12 W30 U194 W20 L42 R28 W85 U179 W20 R50 L28 W85 U160 W20
U95 W20 R34 L28 W85 U157 W20 L18 R34 L28 W85 R19 W210 U140 W20 R42 L28 W85 L40 W60 U147 W20 R50 L28 W85 L28 U140 W20 R50 L28 W85 W240 U146 W20 L34 R34 L28 W85 W60 U156 W20 R18 L42 R28 W85 U150 W20
U105 W20 R34 L28 W85 L12 W60 U128 W20 R42 L28 W85 U151 W20 L34 R28 W85 U144 W20 R34 L28 W85 L21 W270 U129 W20 L34 R42 L28 W85 U141 W20 R42 L28 W85 L20 W60 U142 W20 R18 L42 R28 W85 W180 U142 W20 L18 R50 L28 W85 W300 U149 W20 R18 L50 R28 W85 U150 W20
U105 W20 L34 R28 W85 W30 U126 W20 R34 L28 W85 U124 W20 R42 L28 W85 L40 U118 W20 R34 L42 R28 W85 U130 W20 R42 L28 W85 U153 W20
U106 W20 L34 R28 W85 U180 W20 R42 L28 W85 W285 U194 W20 R42 L28 W85 L28 W120 U189 W20 L34 R28 W85 W30 U176 W20 L34 R28 W85 U161 W20
U107 W20 L34 R28 W85 R52 W135 U141 W20 L50 R28 W85 W30 U141 W20 L34 R28 W85 W120 U154 W20 R50 L28 W85 W30 U140 W20 L50 R28 W85 W60 U145 W20 R18 L42 R28 W85 U151 W20 L34 R28 W85 U152 W20
U99 W20 R34 L28 W85 W60 U137 W20 L34 R28 W85 U145 W20 L34 R28 W85 U133 W20 R50 L28 W85 L15 U145 W20 R18 L50 R28 W85 L17 W90 U147 W20 R34 L34 R28 W85 R12 W30 U131 W20 L42 R28 W85 U146 W20 L42 R28 W85 U141 W20 R18 L42 R28 W85 U157 W20
R20 W60 U93 W20 L34 R28 W85 U129 W20 L34 R28 W85 R25 W15 U126 W20 L50 R28 W85 U126 W20 R42 L28 W85 W120 U120 W20 R18 L50 R28 W85 U162 W20
U93 W20 R34 L28 W85 L12 U190 W20 R34 L28 W85 L13 U188 W20 R34 L28 W85 L12 U191 W20 R34 L28 W85 U185 W20 R42 L28 W85 U159 W20
W60 U93 W20 L26 R28 W85 W60 U160 W20 R42 L28 W85 L56 W15 U135 W20 R42 L28 W85 U144 W20 R50 L28 W85 U157 W20 R34 L28 W85 L21 W60 U140 W20 L42 R28 W85 W60 U149 W20 R18 L50 R28 W85 U153 W20
U101 W20 L34 R28 W85 R32 W105 U136 W20 R18 L50 R28 W85 L15 U146 W20 R50 L28 W85 U131 W20 L42 R28 W85 U151 W20 L34 R28 W85 U137 W20 L34 R28 W85 U139 W20 R34 L34 R28 W85 L51 W60 U138 W20 L18 R50 L28 W85 R35 W120 U153 W20 R18 L50 R28 W85 U149 W20
U103 W20 L34 R28 W85 U158 W20 R34 L28 W85 W90 U174 W20 R34 L28 W85 U159 W20 L42 R28 W85 U162 W20
U97 W20 R34 L28 W85 U146 W20 L50 R28 W85 R16 W90 U158 W20 L42 R28 W85 U153 W20 R42 L28 W85 U146 W20 L26 R28 W85 R24 U144 W20 L50 R28 W85 U161 W20
U105 W20 L34 R28 W85 U142 W20 L42 R28 W85 R53 W60 U151 W20 L50 R28 W85 U144 W20 R34 L28 W85 W60 U147 W20 R34 L28 W85 W75 U143 W20 L18 R42 L28 W85 W60 U138 W20 L18 R42 L28 W85 U161 W20
W60 U107 W20 R18 L34 R28 W85 U129 W20 L34 R28 W85 U143 W20 L34 R28 W85 U148 W20 L34 R28 W85 R45 W30 U132 W20 L34 R28 W85 R13 W225 U151 W20 L34 R34 L28 W85 R28 W60 U133 W20 R18 L50 R28 W85 U142 W20 L42 R28 W85 R25 W225 U137 W20 L34 R34 L28 W85 U159 W20
U96 W20 L34 R28 W85 W60 U169 W20 R34 L28 W85 U166 W20 L34 R28 W85 U163 W20 R50 L28 W85 U162 W20
U97 W20 R34 L28 W85 W45 U156 W20 L18 R34 L28 W85 U151 W20 R34 L28 W85 U150 W20 R42 L28 W85 L33 W45 U144 W20 L34 R28 W85 W285 U150 W20 R42 L28 W85 U158 W20
U94 W20 L34 R28 W85 R12 U128 W20 L18 R42 L28 W85 W60 U129 W20 R34 L28 W85 U118 W20 R34 L28 W85 W15 U133 W20 L42 R28 W85 R20 U120 W20 R42 L28 W85 L40 W60 U126 W20 L34 R28 W85 W120 U132 W20 R34 L42 R28 W85 U151 W20
U97 W20 R34 L28 W85 L12 U150 W20 R34 L28 W85 U136 W20 L18 R42 L28 W85 U135 W20 L18 R42 L28 W85 W285 U141 W20 L34 R50 L28 W85 W60 U137 W20 L42 R28 W85 R27 W180 U144 W20 R42 L28 W85 L20 W135 U151 W20 R18 L50 R28 W85 U128 W20 R42 L28 W85 U162 W20
U96 W20 L34 R28 W85 R12 U128 W20 R34 L28 W85 U122 W20 L42 R28 W85 U129 W20 R34 L28 W85 U125 W20 R34 L28 W85 U156 W20
L20 U92 W20 L18 R50 L28 W85 U196 W20 R42 L28 W85 U183 W20 R34 L28 W85 L17 W120 U197 W20 L42 R28 W85 W15 U175 W20 R50 L28 W85 U163 W20
U99 W20 R34 L28 W85 W60 U143 W20 L42 R28 W85 W15 U155 W20 R34 L28 W85 U136 W20 L42 R28 W85 U154 W20 R50 L28 W85 U148 W20 L42 R28 W85 W120 U136 W20 R42 L28 W85 U160 W20
U99 W20 L34 R28 W85 U139 W20 R34 L28 W85 W60 U138 W20 L34 R28 W85 R32 U141 W20 L42 R28 W85 R21 W150 U139 W20 R42 L28 W85 L37 U154 W20 L18 R42 L28 W85 U130 W20 R42 L28 W85 W165 U151 W20 R18 L50 R28 W85 L12 W135 U139 W20 L18 R50 L28 W85 U151 W20
R20 U101 W20 L34 R28 W85 U123 W20 R34 L28 W85 L20 W30 U119 W20 R34 L28 W85 U127 W20 L42 R28 W85 R28 U136 W20 L42 R28 W85 U150 W20
U97 W20 L34 R28 W85 R12 W45 U184 W20 R34 L28 W85 L12 W30 U194 W20 L34 R28 W85 W45 U185 W20 R34 L28 W85 W180 U186 W20 R18 L42 R28 W85 U160 W20
U102 W20 R34 L28 W85 W180 U130 W20 R42 L28 W85 L53 W60 U115 W20 R18 L34 R28 W85 W120 U129 W20 R50 L28 W85 L20 W150 U118 W20 R34 L28 W85 U135 W20 L42 R28 W85 R47 W60 U122 W20 L34 R34 L28 W85 U127 W20 L42 R28 W85 U153 W20
L20 U104 W20 R34 L28 W85 W270 U131 W20 R34 L28 W85 W15 U145 W20 L18 R34 L28 W85 W135 U143 W20 L26 R28 W85 W135 U136 W20 R18 L42 R28 W85 W15 U142 W20 L18 R50 L28 W85 L30 U139 W20 R50 L28 W85 L48 W60 U140 W20 R18 L50 R28 W85 R43 U143 W20 L42 R28 W85 U156 W20
U102 W20 R34 L28 W85 L12 U168 W20 R34 L28 W85 U162 W20 L50 R28 W85 U170 W20 R42 L28 W85 U154 W20
U96 W20 R34 L28 W85 U193 W20 L18 R42 L28 W85 W180 U183 W20 R34 L28 W85 U187 W20 L18 R42 L28 W85 W60 U186 W20 L42 R28 W85 U161 W20
U97 W20 L34 R28 W85 R12 W30 U146 W20 L34 R28 W85 R33 W60 U141 W20 L42 R28 W85 W15 U147 W20 R34 L28 W85 W180 U158 W20 R18 L42 R28 W85 L35 W120 U139 W20 R42 L28 W85 W45 U146 W20 L18 R50 L28 W85 U157 W20
U92 W20 R34 L28 W85 U167 W20 L42 R28 W85 U163 W20 R42 L28 W85 W15 U155 W20 R34 L28 W85 L25 W120 U171 W20 R42 L28 W85 L20 U156 W20 R18 L50 R28 W85 L16 W135 U164 W20 R18 L42 R28 W85 R15 U161 W20 L34 R28 W85 U152 W20
U100 W20 L34 R28 W85 R12 W30 U117 W20 L42 R28 W85 R21 W15 U133 W20 L34 R28 W85 U131 W20 R50 L28 W85 U118 W20 R34 L28 W85 U157 W20
U99 W20 L34 R28 W85 U187 W20 R34 L28 W85 W45 U189 W20 L42 R28 W85 U182 W20 R50 L28 W85 U187 W20 R42 L28 W85 U162 W20
U107 W20 L34 R28 W85 U110 W20 R34 L28 W85 U135 W20 R34 L28 W85 U126 W20 L34 R28 W85 L20 U124 W20 R18 L34 R28 W85 R27 U129 W20 L18 R50 L28 W85 U123 W20 R34 L28 W85 L55 W240 U120 W20 R18 L42 R28 W85 U157 W20
U96 W20 R34 L28 W85 U158 W20 R26 L28 W85 U170 W20 L42 R28 W85 R23 U156 W20 L42 R28 W85 W180 U168 W20 R34 L28 W85 L31 W120 U149 W20 L42 R28 W85 R40 W120 U165 W20 R42 L28 W85 L20 U166 W20 R34 L28 W85 U153 W20
L20 U105 W20 R34 L28 W85 U157 W20 L34 R28 W85 R20 W60 U169 W20 L42 R28 W85 R20 W120 U163 W20 R34 L28 W85 U162 W20
U97 W20 L34 R28 W85 R12 W60 U155 W20 L42 R28 W85 R20 U141 W20 L42 R28 W85 U164 W20 L34 R28 W85 R53 U147 W20 L42 R28 W85 U142 W20 L18 R50 L28 W85 U160 W20
U102 W20 R34 L28 W85 U137 W20 L18 R34 L28 W85 W45 U150 W20 R34 L28 W85 L13 W75 U153 W20 L42 R28 W85 R20 W30 U138 W20 R34 L28 W85 W135 U143 W20 L42 R28 W85 W60 U153 W20 R18 L42 R28 W85 U155 W20
U106 W20 R34 L28 W85 L12 U141 W20 R34 L28 W85 U140 W20 L18 R42 L28 W85 U141 W20 L50 R28 W85 R39 U129 W20 L50 R28 W85 W135 U146 W20 R18 L42 R28 W85 L13 W90 U142 W20 R42 L28 W85 W105 U137 W20 R34 L28 W85 L13 W60 U141 W20 L50 R28 W85 U158 W20
U95 W20 R34 L28 W85 L12 U129 W20 R34 L28 W85 L13 W90 U125 W20 R34 L28 W85 L52 U122 W20 R50 L28 W85 R30 U135 W20 L18 R50 L28 W85 U150 W20
U94 W20 L34 R28 W85 U152 W20 R34 L28 W85 U158 W20 R34 L28 W85 L32 U138 W20 R42 L28 W85 W180 U157 W20 R42 L28 W85 L21 W180 U147 W20 R34 L28 W85 U160 W20
U106 W20 R34 L28 W85 U113 W20 L18 R34 L28 W85 U132 W20 R34 L28 W85 U118 W20 L34 R28 W85 W30 U133 W20 L34 R28 W85 R12 W75 U119 W20 L34 R28 W85 R32 W90 U129 W20 R18 L50 R28 W85 L35 W390 U122 W20 R34 L34 R28 W85 U159 W20
U104 W20 R34 L28 W85 U157 W20 R34 L28 W85 U153 W20 L42 R28 W85 U173 W20 L42 R28 W85 U157 W20 L42 R28 W85 R36 W120 U165 W20 R42 L28 W85 L20 W285 U158 W20 L34 R28 W85 W105 U164 W20 R42 L28 W85 U150 W20
U101 W20 L34 R28 W85 U169 W20 R42 L28 W85 W105 U170 W20 L42 R28 W85 U166 W20 L42 R28 W85 U150 W20
U106 W20 R34 L28 W85 U141 W20 L50 R28 W85 U158 W20 R34 L28 W85 U144 W20 L34 R28 W85 R36 W120 U154 W20 R42 L28 W85 L60 W120 U154 W20 R18 L42 R28 W85 U149 W20
U94 W20 L34 R28 W85 W15 U154 W20 R34 L28 W85 W15 U144 W20 R34 L28 W85 L12 W120 U150 W20 L42 R28 W85 W15 U134 W20 R42 L28 W85 R19 W30 U156 W20 L34 R34 L28 W85 W120 U138 W20 R18 L42 R28 W85 U161 W20
U102 W20 L34 R28 W85 R32 U154 W20 L34 R28 W85 R13 U168 W20 R18 L50 R28 W85 L15 W150 U159 W20 R34 L28 W85 U165 W20 L18 R34 L28 W85 R18 W240 U157 W20 R42 L28 W85 L40 U161 W20 R34 L28 W85 L12 W120 U164 W20 R18 L42 R28 W85 U151 W20
U99 W20 L34 R28 W85 R32 U169 W20 L50 R28 W85 U165 W20 R42 L28 W85 U171 W20 L42 R28 W85 U152 W20
L20 W120 U99 W20 R18 L34 R28 W85 L12 W45 U149 W20 R42 L28 W85 R19 U152 W20 R26 L28 W85 W180 U155 W20 L50 R28 W85 U148 W20 R42 L28 W85 L16 U145 W20 R34 L28 W85 U158 W20
U95 W20 R34 L28 W85 W60 U126 W20 L50 R28 W85 R56 U121 W20 L50 R28 W85 L11 W60 U138 W20 L42 R28 W85 R20 W45 U113 W20 L42 R28 W85 W210 U129 W20 R34 L34 R28 W85 W180 U126 W20 L18 R42 L28 W85 W120 U120 W20 L34 R42 L28 W85 U163 W20
U103 W20 R34 L28 W85 U163 W20 R34 L28 W85 W960 U151 W20 L18 R34 L28 W85 U164 W20 L18 R42 L28 W85 W60 U156 W20 L34 R28 W85 U162 W20 L34 R28 W85 R16 W120 U166 W20 R42 L28 W85 L20 W180 U165 W20 R34 L42 R28 W85 U151 W20
U97 W20 L34 R28 W85 W45 U167 W20 R42 L28 W85 W75 U172 W20 L42 R28 W85 R12 U166 W20 L34 R28 W85 U154 W20
U95 W20 L34 R28 W85 R12 W45 U153 W20 L42 R28 W85 U146 W20 R34 L28 W85 U161 W20 L34 R28 W85 R21 W60 U142 W20 R42 L28 W85 W60 U148 W20 L42 R28 W85 U161 W20
U96 W20 R34 L28 W85 W60 U124 W20 L18 R34 L28 W85 U127 W20 L42 R28 W85 U132 W20 L34 R28 W85 U114 W20 R34 L34 R28 W85 W120 U139 W20 R18 L50 R28 W85 L31 U113 W20 R34 L42 R28 W85 W60 U133 W20 L18 R50 L28 W85 U153 W20
L20 W120 U103 W20 R50 L28 W85 U133 W20 R42 L28 W85 W180 U141 W20 L18 R34 L28 W85 W180 U142 W20 L50 R28 W85 W15 U149 W20 R18 L42 R28 W85 W60 U139 W20 R42 L28 W85 W180 U131 W20 L42 R28 W85 W90 U149 W20 L34 R28 W85 W15 U143 W20 R34 L34 R28 W85 U151 W20
U97 W20 L34 R28 W85 R12 U168 W20 L34 R28 W85 U165 W20 R34 L28 W85 U169 W20 R42 L28 W85 U157 W20
U96 W20 L34 R28 W85 R52 U152 W20 L42 R28 W85 L38 W45 U158 W20 R34 L28 W85 U138 W20 L34 R28 W85 R19 U162 W20 R18 L50 R28 W85 U138 W20 R18 L42 R28 W85 U162 W20
U102 W20 L34 R28 W85 U140 W20 L42 R28 W85 R13 W120 U150 W20 R50 L28 W85 U143 W20 R34 L28 W85 L21 W60 U151 W20 L42 R28 W85 R20 W165 U135 W20 L34 R28 W85 U159 W20 L42 R28 W85 U151 W20
U100 W20 L34 R28 W85 R12 W660 U136 W20 L42 R28 W85 U142 W20 L18 R42 L28 W85 R65 W45 U145 W20 L50 R28 W85 W120 U133 W20 R42 L28 W85 W90 U143 W20 L34 R34 L28 W85 W30 U139 W20 R34 L28 W85 L16 W60 U143 W20 R18 L42 R28 W85 U142 W20 R18 L50 R28 W85 U158 W20
U100 W20 L34 R28 W85 W45 U166 W20 R34 L28 W85 U173 W20 R34 L28 W85 U153 W20 R42 L28 W85 U164 W20
U106 W20 R34 L28 W85 U182 W20 L50 R28 W85 U193 W20 L34 R28 W85 W30 U187 W20 R42 L28 W85 U176 W20 L34 R28 W85 U162 W20
R20 U96 W20 L34 R28 W85 U149 W20 L50 R28 W85 W45 U148 W20 R42 L28 W85 W120 U143 W20 L18 R50 L28 W85 U143 W20 L42 R28 W85 R17 W15 U147 W20 R34 L28 W85 W75 U153 W20 R34 L28 W85 U152 W20
U101 W20 L34 R28 W85 R32 W90 U161 W20 R42 L28 W85 L60 W30 U156 W20 R42 L28 W85 R19 W45 U171 W20 L18 R34 L28 W85 W60 U152 W20 R18 L42 R28 W85 U161 W20 L42 R28 W85 W180 U164 W20 R42 L28 W85 W45 U163 W20 L34 R42 L28 W85 U152 W20
U103 W20 L34 R28 W85 R12 W15 U121 W20 L42 R28 W85 U126 W20 R18 L42 R28 W85 U124 W20 R18 L42 R28 W85 R33 W105 U131 W20 L42 R28 W85 U151 W20
U104 W20 L34 R28 W85 W30 U146 W20 L34 R28 W85 U156 W20 L34 R28 W85 R17 W15 U147 W20 R18 L34 R28 W85 U146 W20 L34 R28 W85 R41 U153 W20 L50 R28 W85 U153 W20
U94 W20 R34 L28 W85 U149 W20 L34 R28 W85 U149 W20 L42 R28 W85 R40 U143 W20 L50 R28 W85 U144 W20 L34 R28 W85 R21 W165 U156 W20 R34 L28 W85 W120 U136 W20 L18 R42 L28 W85 U160 W20
U95 W20 L34 R28 W85 R12 U167 W20 R42 L28 W85 U152 W20 L34 R28 W85 U162 W20 R34 L28 W85 L20 U165 W20 R34 L28 W85 U157 W20 L50 R28 W85 W210 U168 W20 R42 L28 W85 W120 U156 W20 L42 R28 W85 U159 W20
U97 W20 L34 R28 W85 R12 W120 U125 W20 L34 R28 W85 R13 W15 U132 W20 L42 R28 W85 U119 W20 R18 L42 R28 W85 W120 U134 W20 R50 L28 W85 U148 W20
U94 W20 L34 R28 W85 W15 U187 W20 R34 L28 W85 U197 W20 L42 R28 W85 U181 W20 R50 L28 W85 U197 W20 R42 L28 W85 U150 W20
U94 W20 R34 L28 W85 U136 W20 L18 R34 L28 W85 R19 W15 U127 W20 L18 R34 L28 W85 U118 W20 R34 L28 W85 L60 U121 W20 R50 L28 W85 U125 W20 R18 L42 R28 W85 W300 U133 W20 R50 L28 W85 W120 U122 W20 R18 L50 R28 W85 U155 W20
U105 W20 L26 R28 W85 R44 U142 W20 L50 R28 W85 U132 W20 L34 R28 W85 U149 W20 L42 R28 W85 U137 W20 R34 L28 W85 R29 W60 U139 W20 L50 R28 W85 U133 W20 R18 L42 R28 W85 U154 W20 L50 R28 W85 R34 U131 W20 L50 R28 W85 U159 W20
U104 W20 R34 L28 W85 L12 W60 U120 W20 R26 L28 W85 U119 W20 L34 R28 W85 W120 U135 W20 R42 L28 W85 L13 W120 U115 W20 R42 L28 W85 U163 W20
U107 W20 R34 L28 W85 W180 U175 W20 L34 R28 W85 W90 U192 W20 L34 R28 W85 W120 U186 W20 R50 L28 W85 U193 W20 L42 R28 W85 U153 W20
U105 W20 R34 L28 W85 L12 W30 U148 W20 L18 R42 L28 W85 W150 U140 W20 L34 R28 W85 R16 U150 W20 L34 R28 W85 R12 U146 W20 R34 L28 W85 U142 W20 R34 L28 W85 L44 W300 U136 W20 R18 L42 R28 W85 U164 W20
L20 U100 W20 R34 L28 W85 U162 W20 R42 L28 W85 U165 W20 L34 R28 W85 U148 W20 R34 L28 W85 U170 W20 L18 R42 L28 W85 W180 U153 W20 R34 L28 W85 L21 W240 U160 W20 R34 L50 R28 W85 L12 U163 W20 R50 L28 W85 U160 W20
U93 W20 L34 R28 W85 U175 W20 R42 L28 W85 U163 W20 L42 R28 W85 U168 W20 R42 L28 W85 U156 W20
U94 W20 L34 R28 W85 R12 U195 W20 L42 R28 W85 R21 U189 W20 L34 R28 W85 R32 W30 U178 W20 L18 R42 L28 W85 W45 U199 W20 R34 L28 W85 U151 W20
R20 U104 W20 L34 R28 W85 U115 W20 L18 R34 L28 W85 W255 U131 W20 L26 R28 W85 L10 W30 U132 W20 R42 L28 W85 U114 W20 R34 L28 W85 L13 W630 U132 W20 L50 R28 W85 R47 U125 W20 L18 R50 L28 W85 R16 W165 U120 W20 L34 R34 L28 W85 U158 W20
U93 W20 R34 L28 W85 L12 W15 U154 W20 R34 L28 W85 U138 W20 L34 R28 W85 U142 W20 L18 R42 L28 W85 U128 W20 R34 L28 W85 W30 U153 W20 L18 R42 L28 W85 W60 U130 W20 L50 R28 W85 U140 W20 R18 L42 R28 W85 W15 U145 W20 R18 L42 R28 W85 U158 W20
U103 W20 L34 R28 W85 U123 W20 L34 R28 W85 R25 W15 U130 W20 L34 R28 W85 W120 U112 W20 R50 L28 W85 L15 W120 U138 W20 L42 R28 W85 U150 W20
L20 U97 W20 L18 R42 L28 W85 R24 W135 U195 W20 R42 L28 W85 U189 W20 R34 L28 W85 L53 W300 U184 W20 R42 L28 W85 W120 U182 W20 L42 R28 W85 U159 W20
U101 W20 L34 R28 W85 R12 U139 W20 L42 R28 W85 R21 W15 U145 W20 R34 L28 W85 U154 W20 L42 R28 W85 U147 W20 R42 L28 W85 W15 U135 W20 L34 R28 W85 W105 U145 W20 L18 R50 L28 W85 U164 W20
U96 W20 L34 R28 W85 R12 W45 U144 W20 R18 L34 R28 W85 U147 W20 L34 R28 W85 U132 W20 R34 L28 W85 W120 U150 W20 R18 L50 R28 W85 L27 W60 U131 W20 R50 L28 W85 W75 U140 W20 L34 R34 L28 W85 U144 W20 R42 L28 W85 W90 U146 W20 R18 L50 R28 W85 U151 W20
U100 W20 L34 R28 W85 R12 W30 U123 W20 L42 R28 W85 U121 W20 R18 L42 R28 W85 R17 W15 U132 W20 L34 R28 W85 U120 W20 L42 R28 W85 U159 W20
R20 U97 W20 L34 R28 W85 U195 W20 R26 L28 W85 U186 W20 R26 L28 W85 W105 U187 W20 L42 R28 W85 U190 W20 R42 L28 W85 U151 W20
U105 W20 R34 L28 W85 U140 W20 L42 R28 W85 R28 W60 U147 W20 L50 R28 W85 W15 U151 W20 R34 L28 W85 W120 U140 W20 L42 R28 W85 R16 W210 U149 W20 L34 R28 W85 R14 W60 U143 W20 L18 R50 L28 W85 U156 W20
U99 W20 L34 R28 W85 U161 W20 R34 L28 W85 U163 W20 L42 R28 W85 R20 W45 U160 W20 L34 R28 W85 W60 U157 W20 R34 L50 R28 W85 U168 W20 L34 R28 W85 W45 U163 W20 L34 R50 L28 W85 R45 W60 U160 W20 L50 R28 W85 U150 W20
U99 W20 L34 R28 W85 R12 W30 U126 W20 L34 R28 W85 U125 W20 R34 L28 W85 U126 W20 R42 L28 W85 L20 U120 W20 L34 R28 W85 U160 W20
R20 U105 W20 L34 R28 W85 U188 W20 L42 R28 W85 R13 W60 U188 W20 L34 R28 W85 R12 U182 W20 L42 R28 W85 U183 W20 R18 L42 R28 W85 U160 W20
U98 W20 R34 L28 W85 U154 W20 L18 R34 L28 W85 U133 W20 R34 L28 W85 L13 W120 U154 W20 L50 R28 W85 U138 W20 R42 L28 W85 R27 U158 W20 R34 L28 W85 L31 U143 W20 R42 L28 W85 U153 W20
U97 W20 R34 L28 W85 W180 U147 W20 R34 L28 W85 L25 U137 W20 R42 L28 W85 L40 U145 W20 R42 L28 W85 U141 W20 R42 L28 W85 U134 W20 L42 R28 W85 U149 W20 L34 R28 W85 W15 U132 W20 L34 R28 W85 R23 W75 U137 W20 L18 R50 L28 W85 U162 W20
U94 W20 L34 R28 W85 U173 W20 L34 R28 W85 U160 W20 R34 L28 W85 U169 W20 R18 L42 R28 W85 U160 W20
U98 W20 L34 R28 W85 U192 W20 R34 L28 W85 W120 U179 W20 L42 R28 W85 R19 W60 U200 W20 L42 R28 W85 R20 W15 U179 W20 R34 L28 W85 U158 W20
U100 W20 L34 R28 W85 U147 W20 R34 L28 W85 U142 W20 R34 L28 W85 L32 U145 W20 R42 L28 W85 W195 U144 W20 R34 L28 W85 U151 W20 R34 L28 W85 L26 U139 W20 L18 R42 L28 W85 U163 W20
U101 W20 L34 R28 W85 U159 W20 L34 R28 W85 R25 W105 U159 W20 R50 L28 W85 L68 W30 U160 W20 R50 L28 W85 W45 U157 W20 R34 L28 W85 U168 W20 R34 L28 W85 U165 W20 L18 R42 L28 W85 W75 U159 W20 R18 L42 R28 W85 U153 W20
U103 W20 L34 R28 W85 U116 W20 R34 L28 W85 U123 W20 R42 L28 W85 U136 W20 L42 R28 W85 L20 U117 W20 L42 R28 W85 U161 W20
L20 U94 W20 R34 L28 W85 W60 U158 W20 L34 R28 W85 R20 W30 U150 W20 L42 R28 W85 U143 W20 R42 L28 W85 L20 U154 W20 R42 L28 W85 W195 U148 W20 R42 L28 W85 U159 W20
U103 W20 L34 R28 W85 W60 U125 W20 R34 L28 W85 W15 U119 W20 R34 L28 W85 U127 W20 R42 L28 W85 L33 W135 U121 W20 R34 L28 W85 U130 W20 L42 R28 W85 L12 W60 U126 W20 L18 R50 L28 W85 U128 W20 L34 R28 W85 U152 W20
U105 W20 R34 L28 W85 U140 W20 L34 R28 W85 W60 U128 W20 L34 R28 W85 U151 W20 R34 L28 W85 L20 W135 U133 W20 R34 L34 R28 W85 L28 W15 U149 W20 R42 L28 W85 W60 U137 W20 L18 R42 L28 W85 R23 W45 U136 W20 L34 R34 L28 W85 W60 U139 W20 R18 L50 R28 W85 U163 W20
U97 W20 L34 R28 W85 U164 W20 R42 L28 W85 W75 U166 W20 L42 R28 W85 U176 W20 L34 R28 W85 U153 W20
U95 W20 R34 L28 W85 L12 U148 W20 R34 L28 W85 L13 W90 U159 W20 L18 R34 L28 W85 U149 W20 R18 L42 R28 W85 L12 W45 U154 W20 R50 L28 W85 L10 W30 U146 W20 R42 L28 W85 U153 W20
U98 W20 R34 L28 W85 L12 W60 U154 W20 R34 L28 W85 L13 W45 U139 W20 R34 L28 W85 U142 W20 L18 R42 L28 W85 W60 U148 W20 R26 L28 W85 U146 W20 R34 L28 W85 W105 U150 W20 L34 R34 L28 W85 U154 W20
U102 W20 L34 R28 W85 U144 W20 R34 L28 W85 R19 W60 U129 W20 R18 L50 R28 W85 L15 W120 U143 W20 R42 L28 W85 W330 U141 W20 L50 R28 W85 U138 W20 L34 R28 W85 U143 W20 R34 L42 R28 W85 U142 W20 L34 R28 W85 U138 W20 L34 R28 W85 U161 W20
R20 U106 W20 L34 R28 W85 U167 W20 R34 L28 W85 W120 U157 W20 L50 R28 W85 W60 U176 W20 R42 L28 W85 U150 W20
U104 W20 R34 L28 W85 R27 W15 U152 W20 L42 R28 W85 W30 U151 W20 L42 R28 W85 U139 W20 L34 R28 W85 W120 U153 W20 L34 R28 W85 W30 U152 W20 R34 L34 R28 W85 U155 W20
U94 W20 L34 R28 W85 U148 W20 R34 L28 W85 U143 W20 L42 R28 W85 W45 U156 W20 R42 L28 W85 U138 W20 R42 L28 W85 L40 U152 W20 R18 L42 R28 W85 U137 W20 L34 R28 W85 U163 W20
U103 W20 L34 R28 W85 R32 U156 W20 L34 R28 W85 L26 U163 W20 R18 L34 R28 W85 W45 U159 W20 R18 L42 R28 W85 W60 U156 W20 R34 L28 W85 L28 U166 W20 R34 L28 W85 U158 W20 R42 L28 W85 W150 U161 W20 L42 R28 W85 U158 W20
U104 W20 R34 L28 W85 W60 U121 W20 L34 R28 W85 U124 W20 R34 L28 W85 L32 U121 W20 R18 L42 R28 W85 R15 W75 U132 W20 R42 L28 W85 U154 W20
R20 U107 W20 L34 R28 W85 W15 U140 W20 L42 R28 W85 U155 W20 R42 L28 W85 U151 W20 L34 R28 W85 W285 U147 W20 L18 R42 L28 W85 U144 W20 R50 L28 W85 U162 W20
U93 W20 R34 L28 W85 U157 W20 L42 R28 W85 U145 W20 R34 L28 W85 W240 U139 W20 L34 R28 W85 R27 W45 U152 W20 L50 R28 W85 R29 W300 U136 W20 L34 R42 L28 W85 W60 U156 W20 L42 R28 W85 U153 W20
U92 W20 R34 L28 W85 U149 W20 L42 R28 W85 R28 U138 W20 L42 R28 W85 U143 W20 L50 R28 W85 U143 W20 R42 L28 W85 U137 W20 R34 L28 W85 L24 W60 U147 W20 R18 L42 R28 W85 R36 U137 W20 L42 R28 W85 U141 W20 R18 L42 R28 W85 U154 W20
L20 U94 W20 L18 R50 L28 W85 U130 W20 R42 L28 W85 W120 U123 W20 L18 R42 L28 W85 U132 W20 L34 R28 W85 W30 U123 W20 R18 L42 R28 W85 U154 W20
U101 W20 R34 L28 W85 U144 W20 R26 L28 W85 L17 U150 W20 R34 L28 W85 W30 U157 W20 R42 L28 W85 L33 U141 W20 L34 R28 W85 R32 W15 U150 W20 L50 R28 W85 U163 W20
U97 W20 L34 R28 W85 U155 W20 R34 L28 W85 W120 U138 W20 L42 R28 W85 R20 W375 U143 W20 L18 R42 L28 W85 L15 W60 U145 W20 L42 R28 W85 R40 U156 W20 L42 R28 W85 W60 U147 W20 R18 L50 R28 W85 U150 W20
L20 W120 U101 W20 R18 L42 R28 W85 U155 W20 L26 R28 W85 U159 W20 R50 L28 W85 W45 U165 W20 R34 L28 W85 W120 U160 W20 L42 R28 W85 W180 U169 W20 R42 L28 W85 L20 U148 W20 R42 L28 W85 L21 U162 W20 R34 L28 W85 U161 W20
R20 U104 W20 L34 R28 W85 W195 U158 W20 L34 R28 W85 U174 W20 R34 L28 W85 W15 U164 W20 R34 L28 W85 U156 W20
U99 W20 R34 L28 W85 L12 U150 W20 R34 L28 W85 U148 W20 R34 L28 W85 U146 W20 L42 R28 W85 L25 W45 U164 W20 R18 L42 R28 W85 R15 W180 U140 W20 L18 R50 L28 W85 U159 W20
L20 U92 W20 R34 L28 W85 R27 W60 U150 W20 L42 R28 W85 U148 W20 R34 L28 W85 W15 U147 W20 L18 R34 L28 W85 W45 U152 W20 R34 L28 W85 W900 U140 W20 L50 R28 W85 U148 W20 R42 L28 W85 U154 W20
L20 U101 W20 R34 L28 W85 W60 U146 W20 R18 L34 R28 W85 L24 U135 W20 R18 L34 R28 W85 W60 U146 W20 R18 L42 R28 W85 U136 W20 L34 R28 W85 R15 W60 U132 W20 R42 L28 W85 U143 W20 L42 R28 W85 W60 U144 W20 R42 L28 W85 L39 W15 U136 W20 R42 L28 W85 U162 W20
U106 W20 L34 R28 W85 U120 W20 R34 L28 W85 U131 W20 L34 R28 W85 W45 U119 W20 R18 L42 R28 W85 U129 W20 R42 L28 W85 U151 W20
L20 W120 U106 W20 R18 L34 R28 W85 W75 U148 W20 R50 L28 W85 U152 W20 L34 R28 W85 U147 W20 L42 R28 W85 R12 W120 U144 W20 L42 R28 W85 R21 U158 W20 L42 R28 W85 U151 W20
U97 W20 L34 R28 W85 W15 U149 W20 R34 L28 W85 W45 U139 W20 R34 L28 W85 L12 U157 W20 R34 L28 W85 W180 U143 W20 L42 R28 W85 R35 U150 W20 L50 R28 W85 R29 U146 W20 L50 R28 W85 U150 W20
U101 W20 R34 L28 W85 L12 U141 W20 R34 L28 W85 U134 W20 L18 R42 L28 W85 W15 U141 W20 R34 L28 W85 W60 U147 W20 L18 R50 L28 W85 U146 W20 L50 R28 W85 U131 W20 R42 L28 W85 U145 W20 R18 L50 R28 W85 U138 W20 R18 L50 R28 W85 U157 W20
U95 W20 R34 L28 W85 W30 U174 W20 L34 R28 W85 U169 W20 R34 L28 W85 U162 W20 L42 R28 W85 U156 W20
U105 W20 R34 L28 W85 W15 U141 W20 R26 L28 W85 U151 W20 L42 R28 W85 U147 W20 R42 L28 W85 U148 W20 R42 L28 W85 L17 W120 U159 W20 L42 R28 W85 U155 W20
U95 W20 R34 L28 W85 U133 W20 L18 R34 L28 W85 R19 W30 U117 W20 L42 R28 W85 W45 U133 W20 L42 R28 W85 R41 W180 U123 W20 L50 R28 W85 R48 U127 W20 L50 R28 W85 U127 W20 R34 L28 W85 U112 W20 L18 R42 L28 W85 U163 W20
U104 W20 L34 R28 W85 R12 W165 U158 W20 R34 L28 W85 U154 W20 R34 L28 W85 L24 U162 W20 L18 R42 L28 W85 W120 U170 W20 L42 R28 W85 R24 W270 U162 W20 L34 R50 L28 W85 U154 W20 R50 L28 W85 U162 W20 R18 L50 R28 W85 U155 W20
U106 W20 L34 R28 W85 R12 W30 U159 W20 R34 L28 W85 L12 U173 W20 R34 L28 W85 U154 W20 L42 R28 W85 U164 W20
U106 W20 R34 L28 W85 W45 U140 W20 L50 R28 W85 W105 U146 W20 R42 L28 W85 W45 U151 W20 L18 R42 L28 W85 L20 W75 U153 W20 R34 L28 W85 U148 W20 R42 L28 W85 U162 W20
U95 W20 R34 L28 W85 U130 W20 L18 R34 L28 W85 W120 U130 W20 L42 R28 W85 U120 W20 R42 L28 W85 U125 W20 R42 L28 W85 L21 U125 W20 L34 R28 W85 R12 W120 U126 W20 L18 R50 L28 W85 U122 W20 L34 R28 W85 U158 W20
U92 W20 R34 L28 W85 U175 W20 R34 L28 W85 W270 U156 W20 L18 R34 L28 W85 L13 W60 U161 W20 L34 R28 W85 W105 U162 W20 R34 L42 R28 W85 U163 W20 L34 R28 W85 W60 U158 W20 R34 L28 W85 W30 U157 W20 R34 L28 W85 U157 W20
U94 W20 L34 R28 W85 U130 W20 L34 R28 W85 R25 U119 W20 L42 R28 W85 R20 W30 U129 W20 L34 R28 W85 U125 W20 R42 L28 W85 U159 W20
U107 W20 R34 L28 W85 L12 W30 U145 W20 R34 L28 W85 U141 W20 R34 L28 W85 L45 U149 W20 R50 L28 W85 W75 U159 W20 L42 R28 W85 R11 W60 U145 W20 R42 L28 W85 U160 W20
L20 W120 U102 W20 R18 L34 R28 W85 W60 U150 W20 R50 L28 W85 L20 W60 U145 W20 R42 L28 W85 L21 U133 W20 R50 L28 W85 L28 W15 U149 W20 L42 R28 W85 W165 U154 W20 R34 L28 W85 U146 W20 L34 R28 W85 U152 W20
W60 U96 W20 R18 L34 R28 W85 W780 U165 W20 R26 L28 W85 L36 U160 W20 L18 R42 L28 W85 R23 W45 U154 W20 R34 L28 W85 W60 U164 W20 L42 R28 W85 R28 U157 W20 L34 R28 W85 U173 W20 L42 R28 W85 R33 W60 U153 W20 L18 R50 L28 W85 U159 W20
U100 W20 L34 R28 W85 W60 U127 W20 R42 L28 W85 U122 W20 L34 R28 W85 W45 U126 W20 L34 R28 W85 W75 U128 W20 R18 L42 R28 W85 U153 W20
U95 W20 L34 R28 W85 U158 W20 R34 L28 W85 W120 U148 W20 L42 R28 W85 U143 W20 L34 R28 W85 R13 U161 W20 R34 L42 R28 W85 L19 W180 U151 W20 R50 L28 W85 U150 W20
U105 W20 R34 L28 W85 L12 W60 U135 W20 R34 L28 W85 U146 W20 L42 R28 W85 W195 U157 W20 L34 R28 W85 R20 W180 U133 W20 L42 R28 W85 R20 U151 W20 L18 R50 L28 W85 L23 U154 W20 R42 L28 W85 U150 W20
U95 W20 L34 R28 W85 W180 U165 W20 L34 R28 W85 W255 U165 W20 R18 L34 R28 W85 W60 U151 W20 R50 L28 W85 L17 W120 U166 W20 L42 R28 W85 U169 W20 R42 L28 W85 U152 W20 R34 L28 W85 U169 W20 L18 R42 L28 W85 U149 W20
U98 W20 R34 L28 W85 W45 U164 W20 L42 R28 W85 R28 W120 U174 W20 L50 R28 W85 R28 U168 W20 L50 R28 W85 U152 W20
U94 W20 L34 R28 W85 U149 W20 R34 L28 W85 U160 W20 R42 L28 W85 U142 W20 L42 R28 W85 R20 W120 U152 W20 R42 L28 W85 L40 W15 U155 W20 L42 R28 W85 U154 W20
U103 W20 L34 R28 W85 W30 U124 W20 R34 L28 W85 R19 W60 U120 W20 L18 R34 L28 W85 W120 U135 W20 L18 R42 L28 W85 U120 W20 R34 L28 W85 L15 U124 W20 R42 L28 W85 W105 U117 W20 R34 L28 W85 L73 W240 U135 W20 R34 L34 R28 W85 U153 W20
U93 W20 L34 R28 W85 W45 U142 W20 R42 L28 W85 U144 W20 R34 L28 W85 L20 U149 W20 L42 R28 W85 W90 U137 W20 R18 L34 R28 W85 W555 U145 W20 R34 L28 W85 W30 U137 W20 R34 L28 W85 W30 U135 W20 L34 R42 L28 W85 U142 W20 R42 L28 W85 U157 W20
U98 W20 R34 L28 W85 L12 W15 U169 W20 R34 L28 W85 U170 W20 R34 L28 W85 U159 W20 L50 R28 W85 U160 W20
U94 W20 L34 R28 W85 U192 W20 R42 L28 W85 U191 W20 L42 R28 W85 U187 W20 R18 L42 R28 W85 W15 U184 W20 R42 L28 W85 U158 W20
L20 U93 W20 L18 R42 L28 W85 R24 U153 W20 R34 L28 W85 W60 U151 W20 L42 R28 W85 L12 W360 U138 W20 L18 R50 L28 W85 R15 W165 U150 W20 L34 R28 W85 W180 U139 W20 R50 L28 W85 L35 U151 W20 R42 L28 W85 U156 W20
U94 W20 L34 R28 W85 U147 W20 R34 L28 W85 U134 W20 R34 L28 W85 W60 U144 W20 L18 R42 L28 W85 U147 W20 L42 R28 W85 W330 U137 W20 L18 R50 L28 W85 U139 W20 R42 L28 W85 U137 W20 R34 L28 W85 L25 W60 U153 W20 L42 R28 W85 U149 W20
U99 W20 R34 L28 W85 W30 U124 W20 L34 R28 W85 U126 W20 R42 L28 W85 L17 W60 U128 W20 R42 L28 W85 W120 U123 W20 R42 L28 W85 U156 W20
U96 W20 L34 R28 W85 R12 U185 W20 L34 R28 W85 R13 W240 U200 W20 R42 L28 W85 L40 U187 W20 R18 L34 R28 W85 W120 U186 W20 R42 L28 W85 U152 W20
U98 W20 R34 L28 W85 W180 U142 W20 R42 L28 W85 L53 U154 W20 R34 L28 W85 L12 W45 U140 W20 R18 L34 R28 W85 U153 W20 L34 R28 W85 U143 W20 R42 L28 W85 W45 U144 W20 R34 L28 W85 U156 W20
U107 W20 L34 R28 W85 U127 W20 R34 L28 W85 W60 U140 W20 L34 R28 W85 R32 U141 W20 L42 R28 W85 R21 U149 W20 L34 R28 W85 W180 U146 W20 L18 R42 L28 W85 U133 W20 L18 R42 L28 W85 U134 W20 L42 R28 W85 R21 W60 U147 W20 L18 R42 L28 W85 U157 W20
U104 W20 R34 L28 W85 L12 W15 U122 W20 R34 L28 W85 U121 W20 L42 R28 W85 R27 W195 U130 W20 L50 R28 W85 U127 W20 L34 R28 W85 U152 W20
U96 W20 L34 R28 W85 R12 U198 W20 L34 R28 W85 R13 W45 U188 W20 L42 R28 W85 W15 U186 W20 R42 L28 W85 U175 W20 L42 R28 W85 U163 W20
U105 W20 R34 L28 W85 L12 W120 U141 W20 R34 L28 W85 U140 W20 R34 L28 W85 W60 U157 W20 R34 L28 W85 L18 U135 W20 L42 R28 W85 W90 U145 W20 R34 L28 W85 U150 W20 L18 R42 L28 W85 U158 W20
U99 W20 R34 L28 W85 L12 U147 W20 R34 L28 W85 U142 W20 L50 R28 W85 R15 U140 W20 L42 R28 W85 R21 U131 W20 L18 R50 L28 W85 U146 W20 R34 L28 W85 W60 U140 W20 L18 R50 L28 W85 U132 W20 L42 R28 W85 W180 U150 W20 L18 R50 L28 W85 U154 W20
U101 W20 L34 R28 W85 U128 W20 R42 L28 W85 U125 W20 L34 R28 W85 L15 W15 U124 W20 R18 L42 R28 W85 R35 U123 W20 L50 R28 W85 U155 W20
L20 W60 U105 W20 R34 L28 W85 R27 U143 W20 L34 R28 W85 W45 U148 W20 R34 L28 W85 L19 W60 U155 W20 L42 R28 W85 R40 W300 U146 W20 R42 L28 W85 L60 W135 U157 W20 R50 L28 W85 U152 W20
U106 W20 L34 R28 W85 W60 U134 W20 R34 L28 W85 U148 W20 L42 R28 W85 W210 U149 W20 R18 L34 R28 W85 W60 U142 W20 L34 R28 W85 R21 U147 W20 L34 R28 W85 W60 U150 W20 L18 R50 L28 W85 U155 W20
U97 W20 R34 L28 W85 W45 U145 W20 L34 R28 W85 U133 W20 L34 R28 W85 R12 W45 U146 W20 R42 L28 W85 W150 U142 W20 R42 L28 W85 U134 W20 L42 R28 W85 L38 U148 W20 R50 L28 W85 W135 U142 W20 L34 R42 L28 W85 R31 W60 U131 W20 R34 L50 R28 W85 U163 W20
U105 W20 R34 L28 W85 W120 U165 W20 L50 R28 W85 R16 U163 W20 L34 R28 W85 U161 W20 R34 L28 W85 U162 W20
U103 W20 L34 R28 W85 U187 W20 R34 L28 W85 R19 W15 U187 W20 L18 R34 L28 W85 U188 W20 L42 R28 W85 R13 U184 W20 R42 L28 W85 U157 W20
U103 W20 L34 R28 W85 W240 U142 W20 R50 L28 W85 U145 W20 L34 R28 W85 L23 W30 U145 W20 R42 L28 W85 L21 W165 U142 W20 R50 L28 W85 U159 W20 R18 L50 R28 W85 L24 U144 W20 R50 L28 W85 U151 W20
U101 W20 R34 L28 W85 W135 U143 W20 R18 L50 R28 W85 U130 W20 R18 L34 R28 W85 U153 W20 L42 R28 W85 W60 U139 W20 R42 L28 W85 U131 W20 L42 R28 W85 W150 U151 W20 R34 L28 W85 W120 U130 W20 L42 R28 W85 W180 U141 W20 L18 R50 L28 W85 U162 W20
U101 W20 L34 R28 W85 R12 W45 U121 W20 R34 L28 W85 U123 W20 L42 R28 W85 U134 W20 R50 L28 W85 L20 U124 W20 L34 R28 W85 U153 W20
U94 W20 L34 R28 W85 W15 U190 W20 R34 L28 W85 U194 W20 R34 L28 W85 L12 U187 W20 L18 R42 L28 W85 U187 W20 L34 R28 W85 U154 W20
U103 W20 R34 L28 W85 U137 W20 L18 R34 L28 W85 W120 U150 W20 R34 L28 W85 L13 W90 U146 W20 R42 L28 W85 L20 U149 W20 R18 L50 R28 W85 U141 W20 L18 R42 L28 W85 U155 W20 R42 L28 W85 U150 W20
U102 W20 R34 L28 W85 W60 U143 W20 R34 L28 W85 U133 W20 L50 R28 W85 U148 W20 R34 L28 W85 W180 U132 W20 R42 L28 W85 L29 U150 W20 R42 L28 W85 L21 W30 U135 W20 R34 L28 W85 W180 U148 W20 L42 R28 W85 U131 W20 R42 L28 W85 U159 W20
U95 W20 R34 L28 W85 L12 W45 U170 W20 R34 L28 W85 L13 W120 U172 W20 R34 L28 W85 U155 W20 R34 L28 W85 U164 W20
U102 W20 R34 L28 W85 L12 W30 U186 W20 R34 L28 W85 U190 W20 L18 R34 L28 W85 W30 U177 W20 L42 R28 W85 U189 W20 R50 L28 W85 U162 W20
R20 U106 W20 L34 R28 W85 U114 W20 L18 R42 L28 W85 R16 W120 U123 W20 L50 R28 W85 R27 W30 U136 W20 L34 R28 W85 W120 U114 W20 L42 R28 W85 U138 W20 R34 L28 W85 W120 U111 W20 R18 L50 R28 W85 U130 W20 R34 L28 W85 U158 W20
U100 W20 R34 L28 W85 U167 W20 R34 L28 W85 U159 W20 L42 R28 W85 U154 W20 L42 R28 W85 W180 U166 W20 R50 L28 W85 W180 U161 W20 R18 L50 R28 W85 R11 W30 U160 W20 L42 R28 W85 R20 W45 U153 W20 L18 R42 L28 W85 U161 W20
U94 W20 L34 R28 W85 R12 U179 W20 R34 L28 W85 L12 W60 U166 W20 R34 L28 W85 U154 W20 L42 R28 W85 U163 W20
U95 W20 R34 L28 W85 U160 W20 L50 R28 W85 U147 W20 R42 L28 W85 U154 W20 L34 R28 W85 U148 W20 R34 L28 W85 U140 W20 R34 L28 W85 U162 W20
U95 W20 R34 L28 W85 U136 W20 L18 R34 L28 W85 W120 U113 W20 L42 R28 W85 W120 U132 W20 L34 R28 W85 R52 U124 W20 L50 R28 W85 W180 U118 W20 L34 R28 W85 R21 W180 U128 W20 L18 R50 L28 W85 R16 U135 W20 L18 R50 L28 W85 U150 W20
U105 W20 R34 L28 W85 U156 W20 L42 R28 W85 W120 U166 W20 R42 L28 W85 U162 W20 L34 R28 W85 U148 W20 R34 L34 R28 W85 L28 U172 W20 R34 L28 W85 W180 U154 W20 L50 R28 W85 W180 U162 W20 R50 L28 W85 U156 W20
U95 W20 R34 L28 W85 L12 W30 U133 W20 R34 L28 W85 U128 W20 R34 L28 W85 L25 W15 U124 W20 L34 R28 W85 U115 W20 L42 R28 W85 U161 W20
U102 W20 R34 L28 W85 U187 W20 L50 R28 W85 R36 W45 U193 W20 L34 R28 W85 L27 U178 W20 R42 L28 W85 R19 W180 U196 W20 L50 R28 W85 U150 W20
U105 W20 R34 L28 W85 U117 W20 L42 R28 W85 W75 U127 W20 R34 L28 W85 L24 U128 W20 R50 L28 W85 L29 W45 U117 W20 R42 L28 W85 U123 W20 L34 R28 W85 W60 U137 W20 R18 L42 R28 W85 R49 W150 U119 W20 L34 R34 L28 W85 U158 W20
U97 W20 L34 R28 W85 U146 W20 L34 R28 W85 W900 U135 W20 L34 R28 W85 R17 W120 U140 W20 L18 R50 L28 W85 U145 W20 R42 L28 W85 W60 U134 W20 L42 R28 W85 U142 W20 R42 L28 W85 L23 U151 W20 R50 L28 W85 W60 U141 W20 L42 R28 W85 U149 W20
R20 W120 U99 W20 L42 R28 W85 L39 W15 U128 W20 R50 L28 W85 U124 W20 L34 R28 W85 W90 U119 W20 L42 R28 W85 R44 U129 W20 L42 R28 W85 U157 W20
U104 W20 R34 L28 W85 U144 W20 R26 L28 W85 U158 W20 R34 L28 W85 L29 W15 U138 W20 L34 R28 W85 R11 W30 U162 W20 L34 R28 W85 R13 U146 W20 L50 R28 W85 U154 W20
U99 W20 R34 L28 W85 U120 W20 L18 R34 L28 W85 U138 W20 R34 L28 W85 L13 W60 U120 W20 L50 R28 W85 R28 U125 W20 L42 R28 W85 R21 W375 U120 W20 R34 L50 R28 W85 W90 U126 W20 L18 R50 L28 W85 U123 W20 L42 R28 W85 U160 W20
U98 W20 R34 L28 W85 U164 W20 L34 R28 W85 U161 W20 L34 R28 W85 U152 W20 R34 L28 W85 U171 W20 R34 L28 W85 W75 U164 W20 R18 L50 R28 W85 W135 U158 W20 L34 R34 L28 W85 R19 W15 U152 W20 R34 L28 W85 U161 W20
U101 W20 L34 R28 W85 W45 U123 W20 R42 L28 W85 U120 W20 L42 R28 W85 R12 W45 U135 W20 L34 R28 W85 W120 U125 W20 R18 L42 R28 W85 U152 W20
U96 W20 R34 L28 W85 W180 U150 W20 L34 R28 W85 U151 W20 R26 L28 W85 U152 W20 R34 L28 W85 L17 U155 W20 L42 R28 W85 W15 U139 W20 L18 R50 L28 W85 U163 W20
U99 W20 L34 R28 W85 R12 W60 U153 W20 L34 R28 W85 R13 W60 U133 W20 L34 R28 W85 W135 U149 W20 R18 L42 R28 W85 W840 U148 W20 R18 L42 R28 W85 U150 W20 L34 R28 W85 R17 W45 U142 W20 L34 R28 W85 U157 W20
U96 W20 L34 R28 W85 W90 U169 W20 R18 L34 R28 W85 W60 U151 W20 R42 L28 W85 L20 W120 U163 W20 L42 R28 W85 R22 W315 U157 W20 L18 R42 L28 W85 U171 W20 R34 L28 W85 U159 W20 R42 L28 W85 L28 U153 W20 R18 L50 R28 W85 U161 W20
U104 W20 L34 R28 W85 U127 W20 L34 R28 W85 W135 U112 W20 R42 L28 W85 U125 W20 L34 R28 W85 R17 W285 U124 W20 R34 L28 W85 U164 W20
U93 W20 L34 R28 W85 R12 W30 U161 W20 R34 L28 W85 W105 U143 W20 L50 R28 W85 U146 W20 R34 L28 W85 W60 U149 W20 R42 L28 W85 L16 U163 W20 R42 L28 W85 U151 W20
U107 W20 L34 R28 W85 U111 W20 R34 L28 W85 U137 W20 R34 L28 W85 L12 W150 U113 W20 R34 L28 W85 L13 U129 W20 R42 L28 W85 W150 U124 W20 L34 R34 L28 W85 L12 W105 U121 W20 R18 L50 R28 W85 L18 U131 W20 R18 L50 R28 W85 U158 W20
W60 U94 W20 R18 L34 R28 W85 L12 W60 U167 W20 R42 L28 W85 L40 U164 W20 R26 L28 W85 R34 W255 U162 W20 L42 R28 W85 L18 U159 W20 R50 L28 W85 U152 W20 L42 R28 W85 R11 U167 W20 L34 R28 W85 W75 U160 W20 R42 L28 W85 U156 W20
U100 W20 R34 L28 W85 W30 U119 W20 L50 R28 W85 W120 U124 W20 L34 R28 W85 U137 W20 R42 L28 W85 W30 U121 W20 L34 R28 W85 U155 W20
L20 U95 W20 L18 R50 L28 W85 U158 W20 R34 L28 W85 U150 W20 L34 R28 W85 R15 U141 W20 R42 L28 W85 L19 W255 U159 W20 R34 L28 W85 L13 W45 U143 W20 R34 L28 W85 U160 W20
R20 U98 W20 L34 R28 W85 U144 W20 L18 R42 L28 W85 W30 U152 W20 L42 R28 W85 R17 U146 W20 L50 R28 W85 R28 W120 U141 W20 L42 R28 W85 R21 U155 W20 L42 R28 W85 R21 U143 W20 L18 R50 L28 W85 U152 W20
U101 W20 L34 R28 W85 U162 W20 R34 L28 W85 U154 W20 R34 L28 W85 L12 U164 W20 R34 L28 W85 L13 W180 U164 W20 R34 L28 W85 L32 W120 U161 W20 R18 L42 R28 W85 U151 W20 L50 R28 W85 R43 W90 U162 W20 L34 R28 W85 U162 W20
U94 W20 L34 R28 W85 U180 W20 R34 L28 W85 U155 W20 L34 R28 W85 U165 W20 R42 L28 W85 U162 W20
U94 W20 L34 R28 W85 R12 W30 U155 W20 R34 L28 W85 W75 U147 W20 L50 R28 W85 U148 W20 R50 L28 W85 L32 U155 W20 R34 L28 W85 U152 W20 L34 R28 W85 U155 W20
R20 U98 W20 L34 R28 W85 L27 U122 W20 R50 L28 W85 U132 W20 L18 R34 L28 W85 U129 W20 R42 L28 W85 U114 W20 L34 R28 W85 U122 W20 L18 R50 L28 W85 L28 W90 U133 W20 R18 L42 R28 W85 W45 U120 W20 R18 L42 R28 W85 U161 W20
U107 W20 R34 L28 W85 U153 W20 L34 R28 W85 U155 W20 L42 R28 W85 R40 W435 U168 W20 L50 R28 W85 U162 W20 L34 R28 W85 W60 U160 W20 R42 L28 W85 L18 W120 U163 W20 L42 R28 W85 R39 W180 U150 W20 R42 L28 W85 U163 W20
U92 W20 R34 L28 W85 U126 W20 R34 L28 W85 L25 U126 W20 R50 L28 W85 L28 U137 W20 R42 L28 W85 U111 W20 L42 R28 W85 U164 W20
U96 W20 R34 L28 W85 U189 W20 L18 R42 L28 W85 W30 U196 W20 L50 R28 W85 U178 W20 L34 R28 W85 R12 U187 W20 R18 L42 R28 W85 U160 W20
U97 W20 R34 L28 W85 U121 W20 L18 R34 L28 W85 U138 W20 R34 L28 W85 L33 U120 W20 R18 L42 R28 W85 R15 U128 W20 L34 R28 W85 R13 W210 U117 W20 R34 L28 W85 W90 U127 W20 L18 R42 L28 W85 W90 U134 W20 R34 L28 W85 U149 W20
U96 W20 L34 R28 W85 U158 W20 R42 L28 W85 W135 U164 W20 L34 R28 W85 U166 W20 L34 R28 W85 U160 W20 R18 L42 R28 W85 R13 W120 U164 W20 L34 R42 L28 W85 R20 U153 W20 R34 L28 W85 L12 U158 W20 R18 L50 R28 W85 U162 W20
U97 W20 R34 L28 W85 U127 W20 R34 L28 W85 L25 U129 W20 R42 L28 W85 L20 W30 U128 W20 R34 L28 W85 U113 W20 L50 R28 W85 U162 W20
U100 W20 R34 L28 W85 U157 W20 L50 R28 W85 U140 W20 L34 R28 W85 W300 U150 W20 R50 L28 W85 W225 U148 W20 L34 R28 W85 U151 W20 R42 L28 W85 U159 W20
U100 W20 R34 L28 W85 U122 W20 L50 R28 W85 R16 W45 U133 W20 R34 L28 W85 L12 W90 U114 W20 L42 R28 W85 R20 W165 U130 W20 L42 R28 W85 W60 U122 W20 R18 L42 R28 W85 R36 U134 W20 L50 R28 W85 R29 W60 U121 W20 L18 R42 L28 W85 U155 W20
U97 W20 R34 L28 W85 U165 W20 L42 R28 W85 U162 W20 R42 L28 W85 U160 W20 L34 R28 W85 R17 W120 U163 W20 R42 L28 W85 L40 U153 W20 R34 L28 W85 U171 W20 R42 L28 W85 L33 W120 U154 W20 R18 L42 R28 W85 U156 W20
U104 W20 R34 L28 W85 W225 U123 W20 L34 R28 W85 U117 W20 L42 R28 W85 R40 W15 U134 W20 L50 R28 W85 U125 W20 R50 L28 W85 U153 W20
R20 U102 W20 L34 R28 W85 W15 U154 W20 L34 R28 W85 U147 W20 L34 R28 W85 U146 W20 R18 L42 R28 W85 R13 W120 U145 W20 R42 L28 W85 W45 U149 W20 L50 R28 W85 U162 W20
U92 W20 L34 R28 W85 W45 U158 W20 R34 L28 W85 U135 W20 L42 R28 W85 U150 W20 L42 R28 W85 R40 U151 W20 L34 R28 W85 U136 W20 L34 R28 W85 R26 W60 U150 W20 R42 L28 W85 U159 W20
U107 W20 L34 R28 W85 U146 W20 R34 L28 W85 U170 W20 L34 R28 W85 U156 W20 R34 L28 W85 W60 U165 W20 R34 L42 R28 W85 W195 U154 W20 L34 R34 L28 W85 W30 U172 W20 R42 L28 W85 L12 U153 W20 R42 L28 W85 U156 W20
L20 U96 W20 L18 R42 L28 W85 R24 U169 W20 R34 L28 W85 W15 U174 W20 L50 R28 W85 W120 U157 W20 R42 L28 W85 U160 W20
R20 U104 W20 L34 R28 W85 U179 W20 R34 L28 W85 L20 W60 U197 W20 L42 R28 W85 R20 W60 U189 W20 L34 R28 W85 U186 W20 R42 L28 W85 U151 W20
W60 U94 W20 L26 R28 W85 U151 W20 R34 L28 W85 W15 U150 W20 R26 L28 W85 L12 U135 W20 L42 R28 W85 R40 U148 W20 L42 R28 W85 L19 W315 U153 W20 R34 L34 R28 W85 R11 W60 U145 W20 R42 L28 W85 U155 W20
U92 W20 L34 R28 W85 R12 U144 W20 L42 R28 W85 R41 U139 W20 L34 R28 W85 U140 W20 L50 R28 W85 R21 U146 W20 R34 L28 W85 U139 W20 R34 L28 W85 L64 W120 U136 W20 R34 L34 R28 W85 U143 W20 R18 L42 R28 W85 W45 U139 W20 L18 R50 L28 W85 U163 W20
U99 W20 L34 R28 W85 W60 U163 W20 R34 L28 W85 W45 U167 W20 L34 R28 W85 U163 W20 L34 R28 W85 U164 W20
U99 W20 L34 R28 W85 R12 U189 W20 L34 R28 W85 R33 W15 U190 W20 L18 R34 L28 W85 W120 U187 W20 L42 R28 W85 R12 W60 U191 W20 L34 R28 W85 U150 W20
U97 W20 R34 L28 W85 U154 W20 L18 R34 L28 W85 U145 W20 L42 R28 W85 U142 W20 R50 L28 W85 U141 W20 L34 R28 W85 L15 W15 U152 W20 L34 R28 W85 R31 W60 U137 W20 L18 R50 L28 W85 U163 W20
U105 W20 R34 L28 W85 L12 U137 W20 R34 L28 W85 W300 U144 W20 L18 R34 L28 W85 U131 W20 R34 L28 W85 U145 W20 L18 R34 L28 W85 U137 W20 R34 L28 W85 L15 U143 W20 L34 R42 L28 W85 R19 W420 U145 W20 R18 L50 R28 W85 U131 W20 R42 L28 W85 U163 W20
U95 W20 R34 L28 W85 W120 U178 W20 L42 R28 W85 U165 W20 L34 R28 W85 R40 U166 W20 L34 R28 W85 U152 W20
U99 W20 R34 L28 W85 U151 W20 R26 L28 W85 L57 W60 U146 W20 R50 L28 W85 U147 W20 L34 R28 W85 R23 W60 U152 W20 R42 L28 W85 L19 U150 W20 R50 L28 W85 U161 W20
U92 W20 L34 R28 W85 W30 U134 W20 L18 R34 L28 W85 U125 W20 R42 L28 W85 U128 W20 L34 R28 W85 R16 U123 W20 L34 R28 W85 U128 W20 L42 R28 W85 R33 W105 U127 W20 L34 R28 W85 R13 U118 W20 R42 L28 W85 U156 W20
U105 W20 R34 L28 W85 L12 U142 W20 R34 L28 W85 U128 W20 L50 R28 W85 U147 W20 R34 L28 W85 W60 U134 W20 L42 R28 W85 W15 U142 W20 R42 L28 W85 W60 U140 W20 L42 R28 W85 U139 W20 R18 L42 R28 W85 R38 W120 U144 W20 L18 R42 L28 W85 U160 W20
U107 W20 R34 L28 W85 L12 W60 U123 W20 R34 L28 W85 L13 U122 W20 L34 R28 W85 R12 U119 W20 L42 R28 W85 R41 U129 W20 L42 R28 W85 U156 W20
U103 W20 L34 R28 W85 U147 W20 L18 R50 L28 W85 U144 W20 L34 R28 W85 R21 W60 U151 W20 R34 L28 W85 W60 U149 W20 R18 L50 R28 W85 W45 U155 W20 L42 R28 W85 U157 W20
U105 W20 R34 L28 W85 W45 U135 W20 L18 R42 L28 W85 W180 U144 W20 R18 L42 R28 W85 U151 W20 L34 R28 W85 R20 W105 U142 W20 L34 R28 W85 W75 U149 W20 L42 R28 W85 R13 U150 W20 L18 R50 L28 W85 U155 W20
U93 W20 R34 L28 W85 L12 U146 W20 R34 L28 W85 U143 W20 L18 R42 L28 W85 L12 U141 W20 L42 R28 W85 W15 U132 W20 R42 L28 W85 W60 U152 W20 L42 R28 W85 R39 W30 U133 W20 L34 R28 W85 U141 W20 L42 R28 W85 R14 W120 U145 W20 L18 R50 L28 W85 U155 W20
U94 W20 R34 L28 W85 W45 U172 W20 L34 R28 W85 U160 W20 R34 L28 W85 U179 W20 R34 L28 W85 U151 W20
U97 W20 L34 R28 W85 W30 U190 W20 R34 L28 W85 U184 W20 L42 R28 W85 W120 U195 W20 R42 L28 W85 W90 U180 W20 R34 L28 W85 U160 W20
U102 W20 L34 R28 W85 W150 U149 W20 R42 L28 W85 U134 W20 R34 L28 W85 W60 U148 W20 L50 R28 W85 U150 W20 L42 R28 W85 R28 W15 U144 W20 R42 L28 W85 L20 W405 U152 W20 L34 R50 L28 W85 U152 W20
U105 W20 L34 R28 W85 U137 W20 R34 L28 W85 U136 W20 R34 L28 W85 U143 W20 L18 R34 L28 W85 W60 U143 W20 L42 R28 W85 U134 W20 R34 L28 W85 R27 W60 U148 W20 L18 R50 L28 W85 L23 W120 U138 W20 L18 R50 L28 W85 W180 U137 W20 R18 L50 R28 W85 U160 W20
U101 W20 R34 L28 W85 L12 W60 U118 W20 R34 L28 W85 W45 U135 W20 L18 R42 L28 W85 U127 W20 R42 L28 W85 L49 U120 W20 R50 L28 W85 U155 W20
L20 U95 W20 L18 R42 L28 W85 U191 W20 R42 L28 W85 R23 W60 U185 W20 L50 R28 W85 U187 W20 R34 L28 W85 L23 U187 W20 L42 R28 W85 U161 W20
U96 W20 R34 L28 W85 L12 W60 U145 W20 R34 L28 W85 W60 U154 W20 L42 R28 W85 R27 U142 W20 L42 R28 W85 W120 U152 W20 L34 R28 W85 U144 W20 R42 L28 W85 W240 U140 W20 R18 L50 R28 W85 U158 W20
U92 W20 R34 L28 W85 L12 U145 W20 R34 L28 W85 U137 W20 L18 R42 L28 W85 U153 W20 R34 L28 W85 W120 U139 W20 L42 R28 W85 U136 W20 L34 R28 W85 R29 W180 U145 W20 L34 R34 L28 W85 W210 U139 W20 R34 L34 R28 W85 L39 W90 U131 W20 R50 L28 W85 U163 W20
U95 W20 R34 L28 W85 W45 U169 W20 L42 R28 W85 U161 W20 L34 R28 W85 U177 W20 R18 L42 R28 W85 U154 W20
U96 W20 R34 L28 W85 L12 U185 W20 R34 L28 W85 W165 U198 W20 R34 L28 W85 W60 L25 U176 W20 R34 L28 W85 U192 W20 L50 R28 W85 U159 W20
U105 W20 L34 R28 W85 R12 W60 U137 W20 L34 R28 W85 R53 U147 W20 L42 R28 W85 R20 U150 W20 L50 R28 W85 U148 W20 L18 R42 L28 W85 W15 U137 W20 R34 L28 W85 W180 U156 W20 R18 L50 R28 W85 U151 W20
U95 W20 R34 L28 W85 L12 W270 U172 W20 L50 R28 W85 W240 U153 W20 R50 L28 W85 W120 U159 W20 L42 R28 W85 L19 W225 U167 W20 R50 L28 W85 R30 W60 U164 W20 L42 R28 W85 U147 W20 R34 L28 W85 U170 W20 L18 R50 L28 W85 U154 W20
L20 U92 W20 L18 R42 L28 W85 W120 U134 W20 R50 L28 W85 W30 U126 W20 L42 R28 W85 R15 W60 U122 W20 L42 R28 W85 U133 W20 R42 L28 W85 U149 W20
U106 W20 L34 R28 W85 U183 W20 R42 L28 W85 U189 W20 L42 R28 W85 U188 W20 L34 R28 W85 W240 U182 W20 L42 R28 W85 U158 W20
U107 W20 R34 L28 W85 L12 U124 W20 R34 L28 W85 L13 W45 U121 W20 L18 R34 L28 W85 R11 W60 U129 W20 R34 L28 W85 L31 W180 U116 W20 R18 L42 R28 W85 U121 W20 R42 L28 W85 W480 U132 W20 R42 L28 W85 W15 U118 W20 L34 R34 L28 W85 U163 W20
U94 W20 R34 L28 W85 W45 U173 W20 L34 R28 W85 W120 U159 W20 R34 L28 W85 L32 U159 W20 R42 L28 W85 U154 W20 R34 L28 W85 W75 U164 W20 L34 R34 L28 W85 R14 W45 U162 W20 R18 L50 R28 W85 U161 W20 L42 R28 W85 U155 W20
U101 W20 L34 R28 W85 U124 W20 L34 R28 W85 R25 U129 W20 R34 L28 W85 L32 W15 U123 W20 R42 L28 W85 U123 W20 L42 R28 W85 U156 W20
U97 W20 R34 L28 W85 U191 W20 L42 R28 W85 W60 U182 W20 L42 R28 W85 U194 W20 R50 L28 W85 W300 U191 W20 R18 L42 R28 W85 U151 W20
U103 W20 R34 L28 W85 U115 W20 L18 R34 L28 W85 U137 W20 L34 R28 W85 U117 W20 R18 L42 R28 W85 W240 U135 W20 R34 L28 W85 R15 W30 U112 W20 L34 R42 L28 W85 U135 W20 R18 L50 R28 W85 U116 W20 R18 L50 R28 W85 U161 W20
U103 W20 L34 R28 W85 R12 W45 U161 W20 R18 L42 R28 W85 W30 U162 W20 R18 L42 R28 W85 L27 U153 W20 R42 L28 W85 U170 W20 L34 R28 W85 R11 U154 W20 R18 L42 R28 W85 W135 U156 W20 R34 L28 W85 W60 U160 W20 L50 R28 W85 U162 W20
U103 W20 L34 R28 W85 R32 U123 W20 L18 R42 L28 W85 L15 U125 W20 R42 L28 W85 U120 W20 L42 R28 W85 U124 W20 L42 R28 W85 U161 W20
U94 W20 L34 R28 W85 R12 U194 W20 L42 R28 W85 R21 W120 U193 W20 R34 L28 W85 L12 U179 W20 L50 R28 W85 R28 W60 U192 W20 L42 R28 W85 U154 W20
U98 W20 L34 R28 W85 W30 U122 W20 R34 L28 W85 W105 U125 W20 L42 R28 W85 R40 U129 W20 L50 R28 W85 W45 U124 W20 R34 L28 W85 L23 U125 W20 R50 L28 W85 W120 U121 W20 R34 L28 W85 L22 U132 W20 L34 R28 W85 U155 W20
U93 W20 L34 R28 W85 W285 U142 W20 R34 L28 W85 W45 U140 W20 L18 R42 L28 W85 R23 U153 W20 L50 R28 W85 R29 U130 W20 L50 R28 W85 R29 U149 W20 L50 R28 W85 L11 U142 W20 R18 L42 R28 W85 U139 W20 R18 L42 R28 W85 W300 U137 W20 R18 L50 R28 W85 U156 W20
U102 W20 R34 L28 W85 L12 U122 W20 R34 L28 W85 U121 W20 R34 L28 W85 U132 W20 R34 L28 W85 L58 U127 W20 R50 L28 W85 U152 W20
L20 U98 W20 R34 L28 W85 U186 W20 R34 L28 W85 U189 W20 L18 R42 L28 W85 U194 W20 L42 R28 W85 U186 W20 R18 L42 R28 W85 U153 W20
U96 W20 R34 L28 W85 U125 W20 L18 R34 L28 W85 W120 U131 W20 L42 R28 W85 W30 U121 W20 R34 L28 W85 U122 W20 L34 R28 W85 R20 W30 U123 W20 L34 R28 W85 W30 U127 W20 L34 R28 W85 R25 U136 W20 L42 R28 W85 U150 W20
L20 U104 W20 R34 L28 W85 R27 W120 U143 W20 L42 R28 W85 U137 W20 L34 R28 W85 R13 W15 U133 W20 L34 R28 W85 W60 U143 W20 R50 L28 W85 L15 U136 W20 R50 L28 W85 L29 U147 W20 R18 L50 R28 W85 U133 W20 R42 L28 W85 L16 U149 W20 L18 R42 L28 W85 U156 W20
U93 W20 L34 R28 W85 R12 W75 U170 W20 R34 L28 W85 L14 W90 U173 W20 L18 R50 L28 W85 U165 W20 L42 R28 W85 U155 W20
U105 W20 L34 R28 W85 R12 U183 W20 L42 R28 W85 R61 U192 W20 L50 R28 W85 L11 U179 W20 L42 R28 W85 U186 W20 L34 R28 W85 U161 W20
U98 W20 R34 L28 W85 U129 W20 L18 R34 L28 W85 U121 W20 L42 R28 W85 R20 W240 U120 W20 R50 L28 W85 L28 U130 W20 R42 L28 W85 U123 W20 L34 R34 L28 W85 W120 U131 W20 R18 L50 R28 W85 U127 W20 R34 L28 W85 U152 W20
U104 W20 L34 R28 W85 R12 W30 U152 W20 L34 R28 W85 U161 W20 R18 L34 R28 W85 L18 W45 U161 W20 R18 L34 R28 W85 U170 W20 R18 L42 R28 W85 W60 U154 W20 R34 L28 W85 U165 W20 L18 R42 L28 W85 U164 W20 R34 L28 W85 U150 W20
U101 W20 R34 L28 W85 U165 W20 L50 R28 W85 U168 W20 R42 L28 W85 U165 W20 L34 R28 W85 U157 W20
U101 W20 L34 R28 W85 U192 W20 R34 L28 W85 L20 U184 W20 R42 L28 W85 W360 U192 W20 R42 L28 W85 L21 W60 U178 W20 R42 L28 W85 U159 W20
U93 W20 L34 R28 W85 U154 W20 R34 L28 W85 R19 W30 U148 W20 L18 R34 L28 W85 W255 U137 W20 L34 R28 W85 W120 U153 W20 R42 L28 W85 U149 W20 L34 R28 W85 U141 W20 L42 R28 W85 U156 W20
U93 W20 L34 R28 W85 U173 W20 L34 R28 W85 U155 W20 R42 L28 W85 U167 W20 R34 L28 W85 U148 W20 R34 L28 W85 R19 U174 W20 L50 R28 W85 U157 W20 L42 R28 W85 R43 W120 U155 W20 R42 L28 W85 U157 W20
U98 W20 R34 L28 W85 U165 W20 L34 R28 W85 U176 W20 R34 L28 W85 U158 W20 L42 R28 W85 U159 W20
U103 W20 R34 L28 W85 U150 W20 L34 R28 W85 U151 W20 R42 L28 W85 L20 W60 U146 W20 R18 L42 R28 W85 W90 U145 W20 L42 R28 W85 R16 W60 U160 W20 R42 L28 W85 U151 W20
U102 W20 R34 L28 W85 U148 W20 L18 R34 L28 W85 U148 W20 L42 R28 W85 U137 W20 R50 L28 W85 U143 W20 L34 R28 W85 W30 U151 W20 L34 R28 W85 R16 W120 U140 W20 L18 R50 L28 W85 U162 W20
U101 W20 L34 R28 W85 R32 U158 W20 R18 L34 R28 W85 U166 W20 L42 R28 W85 W120 U158 W20 R42 L28 W85 L31 W120 U161 W20 L42 R28 W85 R20 U157 W20 L42 R28 W85 U167 W20 R18 L42 R28 W85 R16 W120 U155 W20 L18 R42 L28 W85 U158 W20
U102 W20 L34 R28 W85 W45 U125 W20 R34 L28 W85 W60 U126 W20 R34 L28 W85 L12 W60 U118 W20 R42 L28 W85 L21 U135 W20 R50 L28 W85 U150 W20
U92 W20 L34 R28 W85 U194 W20 R34 L28 W85 W105 U189 W20 R34 L28 W85 L12 W60 U190 W20 L42 R28 W85 U181 W20 R34 L28 W85 U160 W20
U102 W20 R34 L28 W85 L12 W180 U124 W20 R42 L28 W85 U118 W20 L42 R28 W85 U128 W20 R34 L28 W85 L13 W15 U133 W20 R34 L28 W85 L12 W105 U121 W20 R34 L28 W85 L33 W210 U124 W20 R34 L34 R28 W85 L28 U126 W20 R18 L42 R28 W85 U155 W20
U99 W20 R34 L28 W85 L12 W30 U140 W20 L34 R28 W85 W60 U146 W20 R18 L34 R28 W85 L20 W15 U133 W20 R18 L34 R28 W85 U139 W20 L34 R28 W85 W60 U139 W20 R34 L34 R28 W85 W45 U148 W20 L42 R28 W85 U144 W20 L42 R28 W85 R35 U138 W20 L42 R28 W85 U155 W20
U100 W20 R34 L28 W85 W30 U164 W20 L50 R28 W85 R16 U170 W20 L34 R28 W85 R32 U173 W20 L42 R28 W85 U149 W20
U102 W20 L34 R28 W85 R12 U184 W20 L42 R28 W85 R21 W510 U191 W20 R34 L28 W85 L14 U182 W20 L50 R28 W85 R47 W60 U186 W20 L34 R28 W85 U161 W20
U103 W20 R34 L28 W85 W105 U116 W20 R34 L28 W85 W165 U126 W20 R42 L28 W85 L65 W225 U126 W20 L18 R50 L28 W85 R55 U129 W20 L50 R28 W85 L11 W120 U128 W20 L42 R28 W85 R40 U126 W20 L18 R50 L28 W85 U117 W20 L34 R34 L28 W85 U160 W20
U98 W20 R34 L28 W85 W120 U165 W20 R42 L28 W85 L53 U155 W20 R34 L28 W85 U159 W20 L34 R28 W85 R19 U172 W20 R42 L28 W85 L19 W90 U154 W20 L18 R42 L28 W85 U165 W20 R34 L28 W85 U164 W20 R42 L28 W85 U149 W20
U97 W20 R34 L28 W85 L12 U168 W20 R34 L28 W85 W105 U167 W20 R26 L28 W85 L17 W30 U174 W20 L42 R28 W85 U150 W20
U101 W20 R34 L28 W85 U186 W20 L42 R28 W85 U186 W20 R34 L28 W85 W135 U189 W20 L18 R42 L28 W85 L20 U190 W20 R50 L28 W85 U154 W20
U104 W20 L34 R28 W85 W45 U118 W20 R34 L28 W85 R19 W120 U123 W20 L50 R28 W85 U127 W20 R34 L28 W85 U127 W20 R34 L28 W85 U125 W20 L42 R28 W85 L15 W15 U119 W20 R18 L42 R28 W85 U132 W20 R18 L42 R28 W85 U156 W20
U101 W20 R34 L28 W85 W60 U136 W20 L34 R28 W85 W120 U148 W20 R42 L28 W85 L20 U144 W20 R42 L28 W85 L41 U133 W20 R42 L28 W85 U140 W20 R18 L50 R28 W85 R23 W45 U139 W20 L34 R34 L28 W85 W90 U150 W20 L18 R50 L28 W85 U140 W20 R18 L50 R28 W85 U150 W20
U92 W20 L42 R28 W85 R20 U181 W20 L34 R28 W85 U156 W20 R42 L28 W85 U176 W20 L42 R28 W85 U151 W20
U105 W20 R34 L28 W85 U180 W20 L18 R34 L28 W85 R19 W30 U190 W20 L42 R28 W85 U194 W20 L42 R28 W85 U184 W20 R42 L28 W85 U153 W20
U100 W20 L34 R28 W85 R12 W120 U152 W20 R50 L28 W85 U138 W20 L34 R28 W85 U151 W20 L42 R28 W85 W15 U143 W20 R34 L28 W85 L27 W120 U151 W20 L42 R28 W85 R60 U142 W20 L42 R28 W85 U154 W20
U101 W20 L26 R28 W85 U139 W20 R34 L28 W85 W60 U137 W20 L42 R28 W85 U146 W20 R34 L28 W85 U141 W20 R34 L28 W85 W90 U134 W20 L42 R28 W85 U142 W20 R42 L28 W85 W90 U149 W20 L34 R28 W85 L19 W120 U135 W20 R18 L50 R28 W85 U157 W20
U94 W20 R34 L28 W85 L12 U134 W20 L34 R28 W85 U123 W20 R50 L28 W85 L16 W30 U120 W20 L34 R28 W85 U126 W20 R42 L28 W85 U159 W20
R20 U102 W20 L34 R28 W85 L27 U182 W20 R42 L28 W85 U194 W20 L42 R28 W85 R39 W15 U180 W20 L18 R34 L28 W85 W75 U195 W20 R34 L28 W85 U153 W20
U104 W20 R34 L28 W85 L12 W45 U128 W20 L42 R28 W85 W30 U113 W20 R34 L28 W85 R27 W45 U126 W20 L42 R28 W85 U133 W20 R34 L28 W85 L11 W60 U115 W20 L18 R42 L28 W85 R23 U133 W20 L18 R50 L28 W85 W15 U117 W20 L42 R28 W85 U162 W20
U95 W20 R34 L28 W85 U161 W20 L42 R28 W85 R28 U171 W20 L34 R28 W85 U155 W20 R34 L28 W85 W255 U166 W20 L34 R34 L28 W85 W60 U151 W20 L42 R28 W85 R28 W120 U169 W20 R42 L28 W85 L40 W120 U157 W20 L42 R28 W85 U156 W20
U104 W20 L34 R28 W85 U118 W20 L34 R28 W85 U130 W20 R42 L28 W85 W15 U122 W20 L34 R28 W85 W150 U124 W20 R18 L42 R28 W85 U158 W20
U104 W20 L34 R28 W85 W180 U151 W20 R42 L28 W85 W60 U148 W20 R34 L28 W85 L20 U152 W20 R34 L28 W85 L13 W60 U138 W20 L42 R28 W85 U161 W20 R18 L42 R28 W85 U152 W20
U99 W20 L34 R28 W85 W60 U123 W20 R42 L28 W85 W60 U121 W20 L50 R28 W85 W15 U133 W20 R34 L28 W85 U121 W20 R18 L42 R28 W85 U134 W20 L34 R28 W85 R16 W210 U119 W20 R34 L28 W85 L12 U131 W20 L18 R42 L28 W85 U150 W20
U93 W20 R34 L28 W85 U165 W20 L34 R28 W85 U168 W20 R34 L28 W85 W180 U159 W20 L50 R28 W85 U162 W20 R50 L28 W85 L32 W105 U163 W20 L42 R28 W85 R38 U155 W20 R18 L42 R28 W85 W120 U154 W20 L18 R42 L28 W85 U162 W20
