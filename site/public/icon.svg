<svg xmlns="http://www.w3.org/2000/svg" viewBox="-22 -34 44 44"><path d="M-18 -3v-19q7 4 13 -2q5 10 16 12q8 2 8 9z" fill="#cf2f2a"/><rect x="-19" y="-5" width="39" height="6" rx="3" fill="#3a2a22"/></svg>
