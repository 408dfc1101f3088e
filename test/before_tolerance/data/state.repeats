ь&IяВ’pЉ¦ei^FNн+{ж йk@ЪШХПЊРћ‘фЪЯ¤